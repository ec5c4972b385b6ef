// penny-planner GRANTS EXPENSES [--categories FILE] [--as-of DATE] [--fallback GRANT]
//
// Reads the files and prints the report. This is the only module that uses a file or a stream.
import cli
import io
import system
import ./dates { Date }
import ./grants { Funding, GrantId }
import ./input { ExpensesFile, GrantIds, GrantsFile }
import ./ledger { Expense }
import ./report
import ./sheet
import ./timeline { Cutoff }

// Charges shared expenses to grants, and finds the spending that closes each at exactly zero.
data Options {
  // CSV with columns grant, award, rate, basis, cap, exempt, forbidden, backups, and optionally
  // start and end
  grants: cli.File,
  // CSV with columns expense, category, amount, split, and date if grants have dates
  expenses: cli.File,
  categories: cli.File?,  // CSV with a column category, which lists every name that may be used
  as_of: Text?,           // show the books at the end of this day, such as 2026-03-31
  fallback: Text?,        // the grant that picks up what a share's own grant and its backups leave
}

Options is cli.Cli {
  grants as "GRANTS",
  expenses as "EXPENSES",
  categories as "--categories FILE",
  as_of as "--as-of DATE",
  fallback as "--fallback GRANT"
}

// The ways that a run can fail. Each one holds the message for the user.
type Failure = bad_input(Text) | write_failed(Text)

// What the user is told after a report that may not be what they meant.
table Warning          | message: LogLine {
  unchecked_categories | "category names were not checked; list them with --categories FILE"
  unused_dates         | "dates were not used; give the grants columns start and end"
}

// What the options and the files come to, once they've been read and checked.
data Inputs { funding: Funding, expenses: List<Expense>, as_of: Date?, warnings: List<Warning> }

fn run(options: Options) {
  // The report is made of expenses that were read. With a list, every expense that was read has a
  // category that's on it, even one that --as-of leaves out, and so does every grant.
  claim before report.render(books, _) {
    any input.read_expenses(_, _, _) returned file {
      (every entry in books.entries { file.expenses.has(entry.expense) })
        and (options.categories is none or any input.read_categories(_) returned categories {
          (every expense in file.expenses { categories.has(expense.category) })
            and (every account in books.accounts {
              input.names_only_allowed(account.grant, categories)
            })
        })
    }
  }

  // The books have a fallback if one was named, and never otherwise.
  claim before report.render(books, _) {
    (books.funding.fallback is none) == (options.fallback is none)
  }

  Inputs { funding, expenses, as_of, warnings } = read_inputs(options)
  cutoff = as_of.map(day => Cutoff(day, expenses))
  charged = ledger.charge_all(funding, timeline.to_charge(expenses, as_of))
  print_report(report.render(charged, cutoff))
  for warning in warnings { Log.line("penny-planner: {warning.message}") }
}

// The first mistake stops the run, so the order here decides which one the user sees.
fn read_inputs(options: Options) -> Inputs {
  as_of = options.as_of.map(text => read_as_of(text))
  listed = options.categories.map(file => load(file, text => input.read_categories(text)))
  grants_file = load(options.grants, text => input.read_grants(text, listed))
  if as_of is not none and not grants_file.has_dates {
    fail Failure.bad_input("--as-of needs dates; give the grants columns start and end")
  }

  fallback = options.fallback.map(name => read_fallback(name, grants_file.ids))
  expenses_file = load(options.expenses, text => input.read_expenses(text, grants_file, listed))
  Inputs {
    warnings: warnings_about(grants_file, expenses_file, has_list: listed is not none),
    funding: Funding { grants: grants_file.grants, has_dates: grants_file.has_dates, fallback },
    expenses: expenses_file.expenses,
    as_of,
  }
}

fn load<T: Owned>(file: cli.File, parse: fn(Str) -> T fails sheet.Mistake) -> T {
  text = io.read_text(file.path()) catch e { fail Failure.bad_input(e.unquoted()) }
  parse(text) catch e {
    fail Failure.bad_input("{file.text()}:{e.line}: {e.message}")
  }
}

fn read_as_of(text: Str) -> Date {
  dates.parse_date(text)
    else fail Failure.bad_input("--as-of: expected {dates.date_description}, but found \"{text}\"")
}

fn read_fallback(name: Str, ids: GrantIds) -> GrantId {
  ids.find(name) else fail Failure.bad_input("--fallback: there's no grant called \"{name}\"")
}

fn warnings_about(
  grants_file: GrantsFile,
  expenses_file: ExpensesFile,
  has_list: Bool,
) -> List<Warning> {
  has_category_rules =
    grants_file.grants.any(grant => not grant.exempt.is_empty() or not grant.forbidden.is_empty())
  Warning.all.filter(warning => match warning {
    :unchecked_categories => has_category_rules and not has_list
    :unused_dates => expenses_file.has_unused_dates
  })
}

fn print_report(text: Str) {
  io.with_stdout(printer => printer(text)) catch e {
    fail Failure.write_failed("the report is incomplete: {e.text()}")
  }
}

// Prints the message on standard error, with any control characters escaped, and returns the code.
fn report_error(exit_code: u8, message: Str) -> u8 {
  io.report(exit_code, "penny-planner: {system.unquoted_line(message)}")
}

fn main() -> u8 {
  options = cli.read<Options>("penny-planner", reject_repeats: true) catch e {
    return cli.report(e)
  }

  run(options) catch failure {
    return match failure {
      :bad_input(message) => report_error(2, message)
      :write_failed(message) => report_error(3, message)
    }
  }

  0
}
