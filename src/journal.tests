import codec

// A scene has no memory limit, so no log in scenes/earlier_data.tests has this command.
test "the command that frees spare memory is saved as earlier builds saved it" {
  saved = codec.from_hex("82c60debd982ad42bf981e0f5c6a9a80640640c04a39") else panic("that's hex")
  stamped = bytes.try_decode<Stamped>(saved) else panic("it can't be read")
  expect stamped.command is :shrink
  expect bytes.encode(stamped) == saved
}
