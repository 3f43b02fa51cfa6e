// neighbors OFFICE --max-moved PEOPLE
//
// Seats teams near the teams that they work with, and prints the plan.
import cli
import io
import system
import ./needless { Limits }
import ./obstacle
import ./office_file
import ./old_module
import ./plan { Comparison }
import ./report
import ./score { Floor }
import ./tabu

// Seats teams near the teams that they work with.
data Options {
  office: cli.File,      // a JSON file of zones, walkways, borders, teams, contacts and needs
  max_moved: Size,       // the most people that the plan may move
  min_saving: Size = 0,  // the meters a week that a move has to save for each person who moves
  steps: Size = 20_000,  // how many steps the tabu search takes
  swaps: Size = 20_000,  // how many random swaps the old module tries
  seed: u64 = 1,         // the same seed gives the same plan
}

Options is cli.Cli {
  office as "OFFICE", max_moved as "--max-moved PEOPLE", min_saving as "--min-saving METERS"
}

type NoPlan { reason: Text? }

fn Options.limits(self) -> Limits { Limits { max_moved: @max_moved, min_saving: @min_saving } }

fn compare(floor: Floor, options: Options) -> Comparison {
  spec limits = Limits { max_moved: options.max_moved, min_saving: options.min_saving }

  claim if succeeds {
    result.max_moved == options.max_moved and identical(result.floor, floor)
  }

  // It holds today's layout and both searches', each under its own name, from the options given.
  claim if succeeds {
    result.candidates is [today, searched, swapped]
      and (today.source, searched.source, swapped.source) == (:today, :tabu_search, :random_swaps)
      and today.layout == floor.office.today()
      and (any tabu.search(asked, max_moved, steps, seed) returned found {
        identical(asked, floor)
          and (max_moved, steps, seed) == (options.max_moved, options.steps, options.seed)
          and needless.is_trimmed_from(floor, limits, searched.layout, found.layout)
      })
      and any old_module.random_swaps(asked, max_moved, tries, seed) returned layout {
        identical(asked, floor)
          and (max_moved, tries, seed) == (options.max_moved, options.swaps, options.seed)
          and needless.is_trimmed_from(floor, limits, swapped.layout, layout)
      }
  }

  claim if succeeds {
    every candidate in result.candidates { needless.is_settled(floor, limits, candidate.layout) }
  }

  var comparison = Comparison(floor, options.max_moved)
  found = tabu.search(floor, options.max_moved, options.steps, options.seed)
  comparison.add(:tabu_search, needless.trimmed(floor, options.limits(), found.layout))
  swapped = old_module.random_swaps(floor, options.max_moved, options.swaps, options.seed)
  comparison.add(:random_swaps, needless.trimmed(floor, options.limits(), swapped))
  comparison
}

fn run(options: Options) {
  spec limits = Limits { max_moved: options.max_moved, min_saving: options.min_saving }

  // The plan that's printed is the accepted one, for the designer's office and limit.
  claim before report.seating_plan(comparison, plan) {
    comparison.accepted() == plan
      and (any compare(_, _) returned compared { identical(compared, comparison) })
      and comparison.max_moved == options.max_moved
      and needless.has_no_needless_move(comparison.floor, limits, plan.layout)
      and any office_file.parse(_) returned office { identical(office, comparison.floor.office) }
  }

  // If today keeps the rules, the plan as a whole saves enough for each person that it moves.
  claim before report.seating_plan(comparison, plan) {
    today = comparison.today()
    if today.breach is none {
      today.score.walking - plan.score.walking >= options.min_saving * plan.score.moved
    }
  }

  claim if succeeds {
    any report.scores(_) returned scores {
      any report.seating_plan(_, _) returned plan {
        any report.needs(_) returned needs { io.printed() == "{scores}\n{plan}{needs}" }
      }
    }
  }

  // It never says that there's no plan if one of the three layouts keeps the rules.
  claim if fails NoPlan(_) {
    any compare(_, _) returned comparison {
      comparison.candidates.all(candidate => candidate.breach is not none)
    }
  }

  // It only gives a reason if no layout of the designer's office could keep them.
  claim if fails NoPlan(e) and e.reason is not none {
    any compare(floor, _) returned _ {
      obstacle.is_hopeless(floor, options.max_moved)
        and any office_file.parse(_) returned office { identical(office, floor.office) }
    }
  }

  office = office_file.parse(io.read(options.office.path()))
  distances = old_module.distances(office)
  floor = Floor(office, distances)
  comparison = compare(floor, options)
  io.write_stdout(report.scores(comparison))

  needs = report.needs(comparison)
  accepted = comparison.accepted() else {
    io.write_stdout(needs)
    fail NoPlan { reason: report.reason_for_no_plan(floor, options.max_moved) }
  }

  io.write_stdout("\n{report.seating_plan(comparison, accepted)}{needs}")
}

fn stop(exit_code: u8, message: Str) -> u8 {
  io.report(exit_code, "neighbors: {system.unquoted_line(message)}")
}

fn main() -> u8 {
  options = cli.read<Options>("neighbors") catch e { return cli.report(e) }
  run(options) catch failure {
    return match failure {
      NoPlan(e) => stop(1, report.no_plan(options.max_moved, e.reason))
      io.Error(e) => stop(2, "{e}")
      office_file.InvalidOffice(e) => stop(2, e.message)
      old_module.NoRoute(e) => stop(2, "no walkways lead from \"{e.first}\" to \"{e.second}\"")
      old_module.ModuleFault(e) => stop(3, "the Python module failed: {e.message}")
    }
  }

  0
}
