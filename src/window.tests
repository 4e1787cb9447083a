import io
import system { FakeDisk }
import ./samples { eventful_election }
import ./typist { down }

with Fs, Disk, FileInfo, FileControl = FakeDisk.new()

fn open_eventful_election() -> Window {
  io.make_folders("vote")
  io.save("vote/election.json", storage.encode(eventful_election()))
  Window.open("vote")
}

// Returns the text on the screen after these keys, when the election's folder has gone.
fn see_without_folder(keys: Str, size: (Int, Int)) -> Text {
  window = open_eventful_election()
  io.remove_tree("vote")
  see(window, keys, size)
}

fn see(take window: Window, keys: Str, size: (Int, Int)) -> Text {
  var session = ui.Session.new(size)
  session.send_keys(keys, uses_alt: false)
  session.render((edit provider) => with ui.View = edit provider { window.show() }).text()
}

test "a lot that couldn't be saved is reported in a short window" {
  expect see_without_folder("3ed{down}\r", (80, each(24, 12))).contains("NOT SAVED")
}

// Eight rows hold the heading, the keys and both warnings.
test "no screen crowds out a warning, or the keys" (wider: u8, taller: u8) {
  size = (40 + Int(wider), 8 + Int(taller % 24))
  for keys in ["1", "2", "3", "3e", "3r\r5\r"] {
    screen = see_without_folder("2v130\r{keys}", size)
    expect screen.contains("NOT SAVED") and screen.contains("quit")
  }

  screen = see_without_folder("2v130\r3r\r5\rp", size)
  expect screen.contains("NOT SAVED") and screen.contains("NOT PRINTED")
}

test "adopted figures that couldn't be saved are reported" {
  screen = see_without_folder("3r\r130\ray", each((80, 24), (40, 8)))
  expect screen.contains("NOT SAVED") and screen.contains("The figures are adopted")
}

test "all of the warning about a changed file can be read, beside the keys and a notice" {
  window = open_eventful_election()
  io.save("vote/election.json", "shopping list")
  screen = see(window, "3r\r130\ray", (each(40, 60, 80), each(8, 24)))
  expect screen.words()
    .list()
    .join(" ")
    .contains("NOT SAVED: something else changed election.json. Move it away to save ours.")
  expect screen.contains("quit") and screen.contains("The figures are adopted")
}
