// The commands other than `rank`.
import server/scenarios { CommandResult }
import ../main { referee }

with scenarios

test "explain looks closely at one boast" {
  stdout = """
    That's about 10^1e100: level 5, residue 0.527267.
    Its word is 00586fb0767b1971, and the truth is between 00586fb0767b1967 and 00586fb0767b197c.
    Adding 1 is too small to show: on level 5, rounding can hide a factor of 10^1.16e89.

    Taking logarithms until it's below one:
      after 1: about 2.302585093e100
      after 2: about 231.0925417
      after 3: about 5.442818244
      after 4: about 1.694296986
      after 5: about 0.5272678974

    If the next child says...
      "that plus one": too close to call (on level 5, rounding can hide a factor of 10^1.2e89).
      "that doubled":  too close to call (on level 5, rounding can hide a factor of 10^1.2e89).
      "that squared":  they win.

    """
  expect referee("explain 'a googolplex plus one'") == CommandResult { stdout }
}

test "explain gives its reason for a refusal" {
  expect referee("explain 10^^9999") == CommandResult {
    exit_code: 1,
    stdout: "Refused. That tower is too tall for my word, which stops at level 2047.\n",
  }
}

test "invent gives the same tournament for the same seed" {
  stdout = """
    Ines 1: (((9^^134) + 40) + (googolplexian * trillion)) * ((17 ^ 7e283) + 59)
    Ben 2: ten to the that
    Lena 3: (((10^^6) + 56) * (74 ^ googolplex)) + (((7^^6) ^ 51) ^ (58 ^ (9^^3)))
    Esme 4: million

    """
  expect referee("invent 4 --seed 7") == CommandResult { stdout }
}
