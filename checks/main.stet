// Runs checks that each search many drawn sets of DNA. Tests aren't optimized, so as tests these
// would take many minutes. The argument is a group or one check, as in `sh checks/run.sh planted`.
//
// To add a check, write a function that prints what it counted and returns whether that's good
// enough, and give it a row below. Its group's script then runs it.

import ./planted
import ./unplanted

// Each group has a script of the same name, in test/ unless it takes minutes, and then in slow/.
type Group =
  // Words that are planted are found.
  | planted
  // In noise, the first motif ranks evenly among its shuffles.
  | first_in_noise
  // In noise, later motifs seldom convince.
  | later_in_noise
  // That holds even where `mask_within` masks much of the noise.
  | masked_noise
  // No motif often convinces in larger sets of noise, with the default effort.
  | large_noise

table Check             | group: Group {
  two_families          | :planted
  imperfect_copies      | :planted
  two_parts             | :planted
  uneven_gc             | :planted
  either_strand         | :planted
  masked_copies         | :planted
  ranks_on_one_strand   | :first_in_noise
  ranks_on_both_strands | :first_in_noise
  second_motif          | :later_in_noise
  short_motifs          | :later_in_noise
  any_mask              | :masked_noise
  large_masked          | :large_noise
  large_uneven          | :large_noise
}

fn passes(check: Check) -> Bool {
  match check {
    :two_families => planted.two_families()
    :imperfect_copies => planted.imperfect_copies()
    :two_parts => planted.two_parts()
    :uneven_gc => planted.uneven_gc()
    :either_strand => planted.either_strand()
    :masked_copies => planted.masked_copies()
    :ranks_on_one_strand => unplanted.ranks_on_one_strand()
    :ranks_on_both_strands => unplanted.ranks_on_both_strands()
    :second_motif => unplanted.second_motif()
    :short_motifs => unplanted.short_motifs()
    :any_mask => unplanted.any_mask()
    :large_masked => unplanted.large_masked()
    :large_uneven => unplanted.large_uneven()
  }
}

fn main() -> u8 {
  [argument] = Env.args() else return usage()
  name = argument.utf8_lossy()
  if name == "answers" {
    unplanted.print_answers()
    return 0
  }

  chosen = Check.all.filter(check => check.name == name or check.group.name == name)
  if chosen.is_empty() { return usage() }

  var code: u8 = 0
  for check in chosen {
    Console.print(check.name)
    if not passes(check) {
      Console.print("  FAILED")
      code = 1
    }
  }

  code
}

fn usage() -> u8 {
  Log.line("give one of the groups {Group.all}, one of the checks {Check.all}, or `answers`")
  2
}
