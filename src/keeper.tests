import system { FakeDisk }
import ./samples { eventful_election }
import ./typist { down }
import ./view

with Fs, Disk, FileInfo, FileControl = FakeDisk.new()

// Returns the text on the screen after these keys, when the election's folder has gone.
fn see_without_folder(keys: Str, size: (Int, Int)) -> Text {
  var app = App(eventful_election()), keeper = Keeper("gone", eventful_election())
  var session = ui.Session.new(size)
  session.send_keys(keys, uses_alt: false)
  frame = session.render((edit provider) => with ui.View = edit provider {
    view.show(edit app)
    keeper.follow(edit app)
  })

  frame.text()
}

test "a lot that couldn't be saved is reported in a short window" {
  expect see_without_folder("3ed{down}\r", (80, each(24, 12))).contains("NOT SAVED")
}
