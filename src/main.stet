import cli
import client
import io
import settings
import sockets
import time
import ./archives { Archive }
import ./collector
import ./counts { Count }
import ./criteria { Criteria, Phrase, Window, Wording }
import ./jobs { Job }
import ./report
import ./retries
import ./sales { Name }
import ./strikes { Strike, Strikes }

// Prints the newest auction sales that match a search, from several archives at once.
data Options {
  query: Name,              // what to search for
  archives: Addresses,      // an archive to search. Ties go to the one that's named first
  count: Count = 10,        // how many sales to find
  as_of: time.Date?,        // leave out sales after this day, written as YYYY-MM-DD
  since: time.Date?,        // leave out sales before this day
  strike: List<Strike>,     // leave out this sale, as in "2026-11-20 Harlow, Glass, lot 41"
  without: List<Wording>,   // leave out a sale whose title has these whole words in a row
  timeout: Timeout = 10s,   // how long to wait for each reply
  attempts: Count = 5,      // how many times to ask for a page before giving up on its archive
  last_try: Bool,           // if attempts run out, try once more when the rest are done or delayed
  idle_pages: Count = 100,  // how many pages in a row may have nothing new before giving up
}
  where if since is some(first) and as_of is some(last) { first <= last } else { true },
    "--since is later than --as-of"

Options is cli.Cli {
  query as "SEARCH",
  archives as "-a --archive NAME=URL",
  count as "-n --count",
  strike as "--strike SALE",
  without as "--without WORDS"
}

type Addresses = List<(Text, cli.Setting)> where it.size > 0, "give at least one"
type Timeout = Duration where it > 0s, "has to be more than 0s"

const time_to_stop = 5s

const exit_unfinished: u8 = 1
const exit_output_lost: u8 = 3

// There's no way to ask an archive, or to change what's been found, that goes round the claims in
// collector.stet and retries.stet.
claim never uses network except [Archive.request_page]
claim never uses Archive.request_page except [retries.fetch_page]
claim never uses retries.fetch_page except [collector.read_archive]
claim never uses collector.read_archive except [collector.read_while_needed]
claim never uses jobs.Findings.add_page except [collector.read_archive]

fn bad_archive(reason: LogLine) -> cli.Error { cli.invalid("comparables", "--archive {reason}") }

fn named_archives(options: Options) -> List<Archive> {
  claim if succeeds { result.size == options.archives.size }

  var archives = List<Archive>()
  for (name, address) in options.archives {
    if name.is_blank() { fail bad_archive("needs a name before the =") }
    if archives.any(other => other.name == name) { fail bad_archive("{name} was given twice") }

    url = settings.parse_url(address.setting())
      else fail bad_archive("{name} needs an http or https URL")
    archives.push(Archive.new(name, url, options.timeout) catch e {
      fail bad_archive("{name}: {e}")
    })
  }

  archives
}

// Returns the exit code. The closing lines are printed even if the table can't be.
fn print_results(found: collector.Collection, archives: [Archive]) -> u8 {
  // It only reports success if no archive could improve the list, and both parts were written.
  claim if result == 0 {
    (every position in 0..found.search.remainders.size { not found.search.could_improve(position) })
      and io.write_stdout returned _
      and Stderr.write called
      and Stderr.write never returned :failed(_)
  }

  var exit_code: u8 = if found.search.unfinished().is_empty() { 0 } else { exit_unfinished }
  io.write_stdout(report.sales_table(found, archives)) catch e {
    exit_code = io.report(exit_output_lost, "comparables: output was lost: {e}")
  }

  // Only these lines name the unfinished archives, so losing them counts too.
  if Stderr.write(report.closing_lines(found, archives)) is :failed(_) { return exit_output_lost }
  exit_code
}

fn main() -> u8 {
  claim collector.collect.calls.size <= 1

  // The search is the one that was asked for.
  claim before collector.collect(archives, job) {
    last cli.read<Options> returned options
      and job.query == options.query
      and job.criteria.window.since == options.since
      and job.criteria.window.as_of == options.as_of
      and job.criteria.struck.typed == options.strike
      and job.criteria.without == options.without.map(typed => Phrase.new(typed))
      and job.wanted == options.count
      and job.max_attempts == options.attempts
      and job.allows_last_try == options.last_try
      and job.max_idle_pages == options.idle_pages
      and archives.size == options.archives.size
  }

  options = cli.read<Options>("comparables") catch e { return cli.report(e) }
  archives = named_archives(options) catch e { return cli.report(e) }
  job = Job {
    query: options.query,
    criteria: Criteria {
      window: Window { since: options.since, as_of: options.as_of },
      struck: Strikes.of(options.strike),
      without: options.without.map(typed => Phrase.new(typed)),
    },
    wanted: options.count,
    max_attempts: options.attempts,
    allows_last_try: options.last_try,
    max_idle_pages: options.idle_pages,
  }

  // A signal cancels the requests and the waits, and leaves what has been found.
  (found, received) = sockets.until_signal([:int, :term, :hup], time_to_stop, () => {
    // Failures are reported by the archive's name, so the client needn't log them.
    with Http = client.new_pool(quiet: true) { collector.collect(archives, job) }
  })

  exit_code = print_results(found, archives)

  // Shells expect a program to end by the signal that it received.
  if received is some(signal) { Signals.exit_with_signal(signal) }
  exit_code
}
