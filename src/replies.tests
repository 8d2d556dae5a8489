expect tally_tonnes(0) == "0.000"
expect tally_tonnes(12_050) == "12.050"
expect tally_tonnes(i128(Int.max_value()) * 1000 + 7) == "9223372036854775807.007"
