// Pages through all the archives at once, with a task for each.
import tasks
import ./archives { Archive, Cursor, Page }
import ./search { Search }
import ./shortlist { Count }

// Why an archive's task ended.
pub type Ending = not_needed | gave_up(reason: Text) | canceled

// `endings` has an item for each archive.
pub data Collection { search: Search, endings: List<Ending> }

shared port Findings = Search { add_page, could_improve, snapshot }

pub fn collect(archives: [Archive], query: Str, wanted: Count) -> Collection {
  with Findings = Search.new(wanted, archives.size) {
    endings =
      tasks.map_index(archives.size, position => read_archive(archives[position], position, query))
    Collection { search: Findings.snapshot(), endings }
  }
}

fn read_archive(archive: Archive, position: Size, query: Str) -> Ending {
  var cursor: Cursor? = none, used_cursors = Set<Text>()
  while Findings.could_improve(position) {
    page = archive.request_page(query, cursor) catch failure {
      return match failure {
        :passing(reason, _) | :lasting(reason) => :gave_up(reason)
        :canceled => :canceled
      }
    }

    if not Findings.add_page(position, page.sales, is_last: page.next is none) {
      return :gave_up("sent sales that aren't newest first")
    }

    if page.next is some(next) and not used_cursors.add(next) {
      return :gave_up("its pages go round in a circle")
    }

    cursor = page.next
  }

  :not_needed
}
