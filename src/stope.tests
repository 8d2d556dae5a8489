expect Blast { kilograms: 100_000, swell: 350 }.allowance() == 135_000
expect Blast { kilograms: 100_000, swell: 0 }.allowance() == 100_000
expect Blast { kilograms: 999, swell: 1 }.allowance() == 999
expect Blast { kilograms: 1_000, swell: 1 }.allowance() == 1_001
expect Blast { kilograms: 0, swell: 350 }.allowance() == 0
expect Blast { kilograms: 1_000_000_000_000, swell: 1_000_000 }.allowance() == 1_001_000_000_000_000
