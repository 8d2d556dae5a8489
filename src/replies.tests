expect tonnes(0) == "0.000"
expect tonnes(12_050) == "12.050"
expect tonnes(i128(Int.max_value()) * 1000 + 7) == "9223372036854775807.007"
expect tonnes(-50) == "-0.050"
