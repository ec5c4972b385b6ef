// penny-planner GRANTS EXPENSES [--categories FILE] [--as-of DATE] [--fallback GRANT]
//
// Reads the files and prints the report. This is the only module that uses a file or a stream.
import cli
import io
import system
import ./dates { Date }
import ./grants { Funding, GrantId }
import ./input { ExpensesFile, GrantIds, GrantsFile }
import ./ledger
import ./report
import ./sheet
import ./timeline { Cutoff }

// Charges shared expenses to grants, and finds the spending that closes each at exactly zero.
data Options {
  // CSV with columns grant, award, rate, basis, cap, exempt, forbidden, backups, and optionally
  // start and end
  grants: cli.File,
  // CSV with columns expense, category, amount, split, and date if grants have dates
  expenses: cli.File,
  categories: cli.File?,  // CSV with a column category, which lists every name that may be used
  as_of: Text?,           // show the books at the end of this day, such as 2026-03-31
  fallback: Text?,        // the grant that picks up what a share's own grant and its backups leave
}

Options is cli.Cli {
  grants as "GRANTS",
  expenses as "EXPENSES",
  categories as "--categories FILE",
  as_of as "--as-of DATE",
  fallback as "--fallback GRANT"
}

// The ways that a run can fail. Each one holds the message for the user.
type Failure = bad_input(Text) | write_failed(Text)

fn load<T: Owned>(file: cli.File, parse: fn(Str) -> T fails sheet.Mistake) -> T {
  text = io.read_text(file.path()) catch e { fail Failure.bad_input(e.unquoted()) }
  parse(text) catch e {
    fail Failure.bad_input("{file.text()}:{e.line}: {e.message}")
  }
}

fn read_as_of(text: Str) -> Date {
  dates.parse_date(text)
    else fail Failure.bad_input("--as-of: expected {dates.date_description}, but found \"{text}\"")
}

fn read_fallback(name: Str, ids: GrantIds) -> GrantId {
  ids.find(name) else fail Failure.bad_input("--fallback: there's no grant called \"{name}\"")
}

fn run(options: Options) {
  // With a list, no report is made of grants or expenses that name a category that isn't on it.
  claim before report.render(books, _) {
    options.categories is none or any input.read_categories(_) returned categories {
      (every account in books.accounts { input.names_only_allowed(account.grant, categories) })
        and (every entry in books.entries { categories.has(entry.expense.category) })
    }
  }

  // Nor is one made if an expense that --as-of leaves out names such a category.
  claim before report.render(_, _) {
    any input.read_expenses(_, _, _) returned in_file {
      options.categories is none or any input.read_categories(_) returned categories {
        every expense in in_file.expenses { categories.has(expense.category) }
      }
    }
  }

  // The books have a fallback if one was named, and never otherwise.
  claim before report.render(books, _) {
    (books.funding.fallback is none) == (options.fallback is none)
  }

  as_of = options.as_of.map(text => read_as_of(text))
  listed = options.categories.map(file => load(file, text => input.read_categories(text)))
  grants_file = load(options.grants, text => input.read_grants(text, listed))
  GrantsFile { grants, ids, has_dates } = grants_file
  if as_of is not none and not has_dates {
    fail Failure.bad_input("--as-of needs dates; give the grants columns start and end")
  }

  fallback = options.fallback.map(name => read_fallback(name, ids))
  ExpensesFile { expenses, has_unused_dates } =
    load(options.expenses, text => input.read_expenses(text, grants_file, listed))

  cutoff = as_of.map(day => Cutoff(day, expenses))
  charged =
    ledger.charge_all(Funding { grants, has_dates, fallback }, timeline.to_charge(expenses, as_of))
  output = report.render(charged, cutoff)
  io.with_stdout(printer => printer(output)) catch e {
    fail Failure.write_failed("the report is incomplete: {e.text()}")
  }

  has_category_rules =
    grants.any(grant => not grant.exempt.is_empty() or not grant.forbidden.is_empty())
  if listed is none and has_category_rules {
    Log.line("penny-planner: category names were not checked; list them with --categories FILE")
  }

  if has_unused_dates {
    Log.line("penny-planner: dates were not used; give the grants columns start and end")
  }
}

// Prints the message on standard error, with any control characters escaped, and returns the code.
fn report_error(exit_code: u8, message: Str) -> u8 {
  io.report(exit_code, "penny-planner: {system.unquoted_line(message)}")
}

fn main() -> u8 {
  options = cli.read<Options>("penny-planner", reject_repeats: true) catch e {
    return cli.report(e)
  }

  run(options) catch failure {
    return match failure {
      :bad_input(message) => report_error(2, message)
      :write_failed(message) => report_error(3, message)
    }
  }

  0
}
