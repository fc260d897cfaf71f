import cli
import client
import io
import settings
import ./archives { Archive }
import ./collector
import ./report
import ./sales { Name }
import ./shortlist { Count }

// Prints the newest auction sales that match a search, from several archives at once.
data Options {
  query: Name,             // what to search for
  archives: Addresses,     // an archive to search. Ties go to the one that's named first
  count: Count = 10,       // how many sales to find
  timeout: Timeout = 10s,  // how long to wait for each reply
  attempts: Count = 5,     // how many times to ask for a page before giving up on its archive
}

Options is cli.Cli {
  query as "SEARCH", archives as "-a --archive NAME=URL", count as "-n --count"
}

type Addresses = List<(Text, cli.Setting)> where it.size > 0, "give at least one"
type Timeout = Duration where it > 0s, "has to be more than 0s"

const exit_unfinished: u8 = 1
const exit_output_lost: u8 = 3

fn bad_archive(reason: LogLine) -> cli.Error { cli.invalid("comparables", "--archive {reason}") }

fn named_archives(options: Options) -> List<Archive> {
  var archives = List<Archive>()
  for (name, address) in options.archives {
    if name.is_blank() { fail bad_archive("needs a name before the =") }
    if archives.any(other => other.name == name) { fail bad_archive("{name} was given twice") }

    url = settings.parse_url(address.setting())
      else fail bad_archive("{name} needs an http or https URL")
    archives.push(Archive.new(name, url, options.timeout) catch e {
      fail bad_archive("{name}: {e}")
    })
  }

  archives
}

fn main() -> u8 {
  options = cli.read<Options>("comparables") catch e { return cli.report(e) }
  archives = named_archives(options) catch e { return cli.report(e) }
  job = collector.Job {
    query: options.query,
    wanted: options.count,
    max_attempts: options.attempts,
  }

  // Failures are reported by the archive's name, so the client needn't log them.
  found = with Http = client.new_pool(quiet: true) { collector.collect(archives, job) }

  io.write_stdout(report.sales_table(found, archives)) catch e {
    return io.report(exit_output_lost, "comparables: output was lost: {e}")
  }

  io.print_error(report.summary(found, archives))
  if found.search.unfinished().is_empty() { 0 } else { exit_unfinished }
}
