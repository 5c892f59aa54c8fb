import ./helpers { flawed, verdict }

test "a smoothed patch is clean" { expect verdict(smoothed(flawed(:severe, :many))).0 == :clean }
