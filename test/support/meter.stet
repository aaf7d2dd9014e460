// Counts the calls of each_link, which stand in for the heap's time, and the cleanup calls. Each
// test and each script starts with a meter of its own, at zero.

pub port Meter {
  count_look(links: Size)
  count_cleanup()
  looks() readonly -> Int
  links() readonly -> Int
  cleanups() readonly -> Int
}

// It's shared so that a test can use it inside tasks.isolated.
pub shared type Tally { look_count: Int = 0, link_count: Int = 0, cleanup_count: Int = 0 }

pub Tally is Meter {
  fn count_look(edit self, links: Size) {
    @look_count += 1
    @link_count += links
  }

  fn count_cleanup(edit self) { @cleanup_count += 1 }
  fn looks(self) -> Int { @look_count }
  fn links(self) -> Int { @link_count }
  fn cleanups(self) -> Int { @cleanup_count }
}

default Meter = Tally {}
