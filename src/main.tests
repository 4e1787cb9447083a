// These tests run the real main on a simulated machine.
import json
import random
import extra/tui
import server/scenarios {
  HostProcess, becomes_true, main_host, power_loss, read_file, remove_file, run_command,
  set_disk_fault, wait, start_command, write_file,
}
import ./election { Election }
import ./samples {
  ballot, eventful_election, harbor_works, needless_lot_election, rehearsed_election,
}
import ./typist { clear_line, down, escape, left, right }

const example: [u8] = embed "../example/election.json"
const saved_election = "vote/election.json"
const leave_full_screen = "\x1b[?1049l"
const interrupt = "\x03"  // Ctrl-C
const try_warehouse_at_40 = "3r{down}{down}\r40\r"

const changed_warning =
  "NOT SAVED: something else changed election.json. Move it away to save ours."

fn screen(program: HostProcess) -> Text {
  var pane = tui.Pane.new(80, 24, 0)
  _ = pane.push(program.terminal_output().bytes)
  pane.frame(0).text()
}

// Types the keys, and waits for the screen to show the text.
fn press(program: HostProcess, keys: Str, expected: Str) {
  program.type_text(keys)
  expect becomes_true(2s, () => screen(program).contains(expected))
}

fn start() -> HostProcess {
  program = start_command("vote", has_terminal: true)
  press(program, "", "quit")
  program
}

// Starts the program on a folder that already holds this election.
fn open(election: Election) -> HostProcess {
  write_file(saved_election, json.encode(election))
  start()
}

fn printed_working() -> Text { run_command("vote --print").stdout }

fn with_shop_floor_at(votes: Size) -> Election {
  var election = harbor_works()
  election.lists[0].votes = votes
  election
}

fn with_a_fifth_list() -> Text {
  var election = harbor_works()
  election.lists.push(ballot("Canteen", 9, [("Ann Lee", 'w')]))
  json.encode(election)
}

test "q and Ctrl-C put the terminal back, and only q is a success" with scenarios {
  (key, exit_code) = each(("q", 0), (interrupt, 130))
  scenarios.run(main, autostart: false, () => {
    program = start()
    program.type_text(key)
    expect program.wait_for_exit(2s) == exit_code
    expect program.terminal_output().contains(leave_full_screen)
  })
}

test "the terminal is put back after SIGTERM" with scenarios {
  scenarios.run(main, autostart: false, () => {
    program = start()
    program.signal(:term)
    expect program.wait_for_exit(2s) == 143
    expect program.terminal_output().contains(leave_full_screen)
  })
}

test "it says so if there's no terminal" with scenarios {
  scenarios.run(main, autostart: false, () => {
    ended = run_command("vote")
    expect ended.exit_code == 1 and ended.stderr.contains("can't use the terminal")
  })
}

test "--print writes the working, and needs no terminal" with scenarios {
  scenarios.run(main, autostart: false, () => {
    write_file(saved_election, json.encode(eventful_election()))
    printed = run_command("vote --print")
    expect printed.exit_code == 0 and printed.stdout == working.text(eventful_election())

    missing = run_command("elsewhere --print")
    expect missing.exit_code == 1 and missing.stderr.contains("holds no election")
  })
}

test "the example in README.md runs as shown" with scenarios {
  scenarios.run(main, autostart: false, () => {
    write_file(saved_election, example)
    program = start()
    press(program, "3 ", "Seat 1 goes to Jonas Weber (Shop Floor)")
    press(program, "e", "Paused: the committee has to draw lots")
    press(program, "d{down}\r", "The committee drew lots, and Shop Floor was drawn")
    press(program, "   ", "Seat 7: Marta Silva replaces Karl Brandt, under Rule 5a")
    program.type_text("pq")
    expect program.wait_for_exit(2s) == 0

    printed = printed_working()
    expect read_file("vote/working.txt") == printed
    expect printed == working.text(Election { ..harbor_works(), vacancy_rule: none })
  })
}

test "an entry is saved at once, and is there after a kill" with scenarios {
  scenarios.run(main, autostart: false, () => {
    first = start()
    press(first, "{down}\r17\r", "council            17")
    first.signal(:kill)
    _ = first.wait_for_exit(2s)
    expect screen(start()).contains("council            17")
  })
}

test "an entry is there after a power cut" with scenarios {
  scenarios.run(main, autostart: false, () => {
    press(start(), "{down}\r17\r", "council            17")
    power_loss()
    expect screen(start()).contains("council            17")
  })
}

test "a power cut during a save loses only an entry that wasn't shown yet" with scenarios {
  delay = 50ms * each(0..12)
  scenarios.run(main, autostart: false, () => {
    program = start()
    press(program, "{down}\r17\r", "council            17")
    set_disk_fault(:slow(100ms), optional: true)
    program.type_text("\r18\r")
    wait(delay)
    was_shown = screen(program).contains("council            18")
    power_loss()
    set_disk_fault(:ok)

    printed = printed_working()
    expect printed.contains("has 18 seats") or (printed.contains("has 17 seats") and not was_shown)
  })
}

test "a second window can't change an open election, though it can print it" with scenarios {
  scenarios.run(main, autostart: false, () => {
    press(start(), "{down}\r17\r", "council            17")
    second = run_command("vote", has_terminal: true)
    expect second.exit_code == 1 and (second.stdout + second.stderr).contains("already open")
    expect printed_working().contains("The council has 17 seats.")
  })
}

test "a file that can't be understood is left alone" with scenarios {
  scenarios.run(main, autostart: false, () => {
    write_file(saved_election, "shopping list")
    expect run_command("vote", has_terminal: true).exit_code == 1
    expect read_file(saved_election) == "shopping list"
  })
}

test "a failed save is shown, and tried again until it works" with scenarios {
  scenarios.run(main, autostart: false, () => {
    program = start()
    main_host().edit_disk(disk => disk.free_bytes = 0)
    press(program, "\r 2027\r", "NOT SAVED")
    press(program, "3p", "NOT PRINTED")
    main_host().edit_disk(disk => disk.free_bytes = 1_000_000)
    expect becomes_true(5s, () => not screen(program).contains("NOT SAVED"))
    expect printed_working().starts_with("Works council election 2027")
  })
}

test "what's still unsaved at the end is printed" with scenarios {
  scenarios.run(main, autostart: false, () => {
    program = start()
    main_host().edit_disk(disk => disk.free_bytes = 0)
    program.type_text("\r 2027\rq")
    expect program.wait_for_exit(2s) == 1
    expect program.stdout().contains(`"title": "Works council election 2027"`)
  })
}

test "what's still unsaved is printed after a signal too" with scenarios {
  scenarios.run(main, autostart: false, () => {
    program = start()
    main_host().edit_disk(disk => disk.free_bytes = 0)
    press(program, "\r 2027\r", "NOT SAVED")
    program.signal(:term)
    expect program.wait_for_exit(2s) == 143
    expect program.stdout().contains(`"title": "Works council election 2027"`)
  })
}

test "a save that failed is made up for at the end, with the real figures" with scenarios {
  is_stopped = each(false, true)
  scenarios.run(main, autostart: false, () => {
    program = open(eventful_election())
    main_host().edit_disk(disk => disk.free_bytes = 0)
    press(program, "2v130\r", "NOT SAVED")
    press(program, "3r\r10\r", "TRIAL RECOUNT")
    expect printed_working().contains("A: 120 votes")

    main_host().edit_disk(disk => disk.free_bytes = 1_000_000)
    if is_stopped { program.signal(:term) } else { program.type_text("q") }
    expect program.wait_for_exit(2s) == if is_stopped { 143 } else { 0 }
    expect printed_working().contains("A: 130 votes")
  })
}

test "a lot is kept and printed, and a trial touches only its own file" with scenarios {
  scenarios.run(main, autostart: false, () => {
    program = open(eventful_election())
    press(program, "3ed{down}\rp", "working.txt")
    saved = read_file(saved_election)
    press(program, "r\r10\rp", "recount.txt")
    program.type_text("q")
    expect program.wait_for_exit(2s) == 0

    printed = printed_working()
    expect printed.contains("B was drawn") and read_file("vote/working.txt") == printed
    expect read_file(saved_election) == saved

    trial = read_file("vote/recount.txt") else ""
    expect trial.starts_with("TRIAL RECOUNT") and trial.contains("A: 10 votes")
  })
}

test "a lot that went with an earlier one is still gone after reopening" with scenarios {
  scenarios.run(main, autostart: false, () => {
    first = open(rehearsed_election())
    first.type_text("3 uyd{down}\rq")
    expect first.wait_for_exit(2s) == 0

    second = start()
    press(second, "3e", "South (10")
    expect screen(second).contains("Paused") and screen(second).contains("1 Nils")
  })
}

test "a list that's renamed still has its lot after reopening" with scenarios {
  scenarios.run(main, autostart: false, () => {
    first = open(needless_lot_election())
    first.type_text("3ed{down}\r2\r{clear_line}Works\rq")
    expect first.wait_for_exit(2s) == 0

    second = start()
    press(second, "3    ", "The committee drew lots, and Works was drawn")
    expect screen(second).contains("Step 4 of")
    press(second, "e", "Result: 2 of 2 seats filled, minimum met")
  })
}

test "a saved election that has one person twice doesn't open, and is left alone" with scenarios {
  (first, second) = each(("Pat O'Brien", "Pat O’Brien"), ("Eva De Luca", "Eva DeLuca"))
  var election = eventful_election()
  election.lists[0].candidates[0].name = first
  election.lists[1].candidates[0].name = second
  saved = json.encode(election)
  command = each("vote", "vote --print")
  scenarios.run(main, autostart: false, () => {
    write_file(saved_election, saved)
    ended = run_command(command, has_terminal: true)
    expect ended.exit_code == 1
    expect (ended.stdout + ended.stderr).contains("{second} is already a candidate.")
    expect read_file(saved_election) == saved
  })
}

test "a saved election with a departure that can't be doesn't open, and is left alone"
    with scenarios {
  (election, reason) = each(
    (harbor_works(["Jonas Webber"]), "Jonas Webber has a departure, but isn't a candidate."),
    (harbor_works(["Jonas Weber", "Kim Berger", "Jonas Weber"]), "Jonas Weber can't depart twice."),
    (Election { ..harbor_works(["Jonas Weber"]), vacancy_rule: none }, "needs a name."),
  )
  saved = json.encode(election)
  command = each("vote", "vote --print")
  scenarios.run(main, autostart: false, () => {
    write_file(saved_election, saved)
    ended = run_command(command, has_terminal: true)
    expect ended.exit_code == 1 and (ended.stdout + ended.stderr).contains(reason)
    expect read_file(saved_election) == saved
  })
}

test "a departure is saved at once, and follows its person after reopening" with scenarios {
  scenarios.run(main, autostart: false, () => {
    first = open(harbor_works())
    press(first, "3x\ry", "Seat 1: Karl Brandt moves up for Jonas Weber")
    expect printed_working().contains("Karl Brandt moves up for Jonas Weber")

    press(first, "2{right}\r{clear_line}Jonas Webber\r-3e{left}", "Seat 3: Karl Brandt moves up")
    first.type_text("q")
    expect first.wait_for_exit(2s) == 0

    second = start()
    press(second, "3   ", "Seat 3 goes to Jonas Webber")
    press(second, "e{left}", "Seat 3: Karl Brandt moves up for Jonas Webber")
    press(second, "2{right}{down}x", "The departure of Jonas Webber goes too.")
    second.type_text("yq")
    expect second.wait_for_exit(2s) == 0
    expect not printed_working().contains("Departures")
  })
}

test "a gender is saved once it's chosen" with scenarios {
  scenarios.run(main, autostart: false, () => {
    program = open(harbor_works())
    press(program, "2{right}{down}g{down}", "What is the gender of Aylin Demir")
    expect read_file(saved_election) == json.encode(harbor_works())

    press(program, "\r3e", "6 Eva Fischer")
    expect printed_working().contains("Aylin Demir (man)")
  })
}

test "a trial's working has its warning at both ends, and its own council of today" with scenarios {
  warning = """
    TRIAL RECOUNT, NOT THE OFFICIAL RESULT
    **************************************
    Figures tried: Warehouse 40 (was 36). With these figures, and after the
    departures, Karl Brandt (Shop Floor) and Eva Fischer (Warehouse) would sit
    instead of Sven Olsen (Warehouse) and Marta Silva (Shop Floor).

    """
  scenarios.run(main, autostart: false, () => {
    program = open(harbor_works())
    press(program, "3x{down.repeat(5)}\ry", "moves up for Omar Haddad")
    press(program, "{try_warehouse_at_40}p", "recount.txt")

    trial = read_file("vote/recount.txt") else panic("it wasn't printed")
    expect trial.starts_with(warning) and trial.ends_with(warning)
    today = trial.cut_text("Today's council").1 else panic("it has no council of today")
    expect today.contains("2  Karl Brandt  man") and today.contains("7  Eva Fischer  woman")
    expect today.contains("7  Eva Fischer  Marta Silva (Shop Floor)")
    expect read_file("vote/working.txt") is none
    expect read_file(saved_election) == storage.encode(harbor_works(["Omar Haddad"]))
  })
}

test "adopted figures are saved at once, and are printed and reopened as the real ones"
    with scenarios {
  saved = json.encode(harbor_works())
  scenarios.run(main, autostart: false, () => {
    first = open(harbor_works())
    press(first, "{try_warehouse_at_40}a", "Make these the real figures?")
    expect read_file(saved_election) == saved
    press(first, escape, "a adopt")
    expect read_file(saved_election) == saved

    press(first, "ay", "The figures are adopted")
    expect printed_working().contains("Warehouse: 40 votes")
    expect read_file("vote/working.txt") is none and read_file("vote/recount.txt") is none

    press(first, "p", "working.txt")
    working = read_file("vote/working.txt") else ""
    expect working.contains("Votes in all: 193") and not working.contains("TRIAL")
    press(first, "2", "Warehouse              40")
    first.type_text("q")
    expect first.wait_for_exit(2s) == 0
    press(start(), "2", "Warehouse              40")
  })
}

test "adopting leaves both printouts as they were" with scenarios {
  scenarios.run(main, autostart: false, () => {
    program = open(harbor_works())
    press(program, "3p", "working.txt")
    press(program, "{try_warehouse_at_40}p", "recount.txt")
    real = read_file("vote/working.txt") else panic("it wasn't printed")
    trial = read_file("vote/recount.txt") else panic("it wasn't printed")

    press(program, "ay", "the working needs printing again")
    program.type_text("q")
    expect program.wait_for_exit(2s) == 0
    expect read_file("vote/working.txt") == real and read_file("vote/recount.txt") == trial
  })
}

test "stopping the program at the question adopts nothing" with scenarios {
  saved = json.encode(harbor_works())
  is_signal = each(false, true)
  scenarios.run(main, autostart: false, () => {
    program = open(harbor_works())
    press(program, "{try_warehouse_at_40}a", "Make these the real figures?")
    if is_signal { program.signal(:term) } else { program.type_text(interrupt) }
    expect program.wait_for_exit(2s) == if is_signal { 143 } else { 130 }
    expect read_file(saved_election) == saved
  })
}

test "a power cut while adopting leaves all of the new figures, or none" with scenarios {
  delay = 50ms * each(0..12)
  var adopted = harbor_works()
  (adopted.lists[0].votes, adopted.lists[2].votes) = (70, 40)
  scenarios.run(main, autostart: false, () => {
    program = open(harbor_works())
    press(program, "{try_warehouse_at_40}r\r70\ra", "Make these the real figures?")
    set_disk_fault(:slow(100ms), optional: true)
    program.type_text("y")
    wait(delay)
    was_shown = screen(program).contains("The figures are adopted")
    power_loss()
    set_disk_fault(:ok)

    printed = printed_working()
    expect printed == working.text(adopted)
      or (printed == working.text(harbor_works()) and not was_shown)
  })
}

test "a saved election that something else changed is left alone, and ours is printed"
    with scenarios {
  theirs = each(with_a_fifth_list(), "\{ half", "")
  scenarios.run(main, autostart: false, () => {
    program = open(harbor_works())
    write_file(saved_election, theirs)
    press(program, "2v80\r", changed_warning)
    wait(3s)
    expect screen(program).contains(changed_warning) and read_file(saved_election) == theirs

    program.type_text("q")
    expect program.wait_for_exit(2s) == 1 and read_file(saved_election) == theirs
    expect program.stdout().contains(storage.encode(with_shop_floor_at(80)))
    expect program.terminal_output().contains("above: something else changed election.json")
  })
}

test "ours is saved once the other is moved away, and again if it's deleted" with scenarios {
  scenarios.run(main, autostart: false, () => {
    program = open(harbor_works())
    write_file(saved_election, with_a_fifth_list())
    press(program, "2v80\r", changed_warning)
    remove_file(saved_election)
    expect becomes_true(3s, () => not screen(program).contains("NOT SAVED"))
    expect read_file(saved_election) == storage.encode(with_shop_floor_at(80))

    remove_file(saved_election)
    program.type_text("q")
    expect program.wait_for_exit(2s) == 0
    press(start(), "2", "Shop Floor             80")
  })
}

test "a folder that has gone isn't made again, and the election is printed" with scenarios {
  scenarios.run(main, autostart: false, () => {
    program = open(harbor_works())
    remove_file(saved_election)
    main_host().edit_disk(disk => disk.folders.retain((name, _) => not name.ends_with("vote")))
    press(program, "2v80\r3p", "NOT PRINTED")
    expect screen(program).contains("NOT SAVED")

    program.type_text("q")
    expect program.wait_for_exit(2s) == 1
    expect program.stdout().contains(storage.encode(with_shop_floor_at(80)))
    main_host().edit_disk(disk => {
      expect not disk.folders.any((name, _) => name.ends_with("vote"))
    })
  })
}

test "an entry that a restored backup replaced is printed at the end" with scenarios {
  scenarios.run(main, autostart: false, () => {
    program = open(harbor_works())
    press(program, "2v80\r", "Shop Floor             80")
    write_file(saved_election, json.encode(harbor_works()))
    program.type_text("q")
    expect program.wait_for_exit(2s) == 1
    expect program.stdout().contains(storage.encode(with_shop_floor_at(80)))
    expect read_file(saved_election) == json.encode(harbor_works())
  })
}

test "a new election doesn't replace one that's put in its folder meanwhile" with scenarios {
  scenarios.run(main, autostart: false, () => {
    program = start()
    write_file(saved_election, with_a_fifth_list())
    press(program, "\r 2027\r", changed_warning)
    expect read_file(saved_election) == with_a_fifth_list()
  })
}

test "quitting writes nothing if nothing was entered, and nothing has gone" with scenarios {
  saved: Text? = each(none, some(json.encode(harbor_works())))
  scenarios.run(main, autostart: false, () => {
    if saved is some(text) { write_file(saved_election, text) }
    program = start()
    main_host().edit_disk(disk => disk.free_bytes = 0)
    program.type_text("q")
    expect program.wait_for_exit(2s) == 0 and read_file(saved_election) == saved
  })
}

test "whatever happens to the saved election, no version is lost without a word" (seed: u64)
    with scenarios {
  opened = json.encode(harbor_works())
  scenarios.run(main, autostart: false, () => {
    program = open(harbor_works())
    var rng = random.new(seed), ours = harbor_works(), theirs: Text? = none
    var has_been_saved = false
    for turn in 1..=rng.below(8) {
      match rng.below(4) {
        0 => {
          ours = with_shop_floor_at(100 + turn)
          press(program, "2v{100 + turn}\r", "Shop Floor            {100 + turn}")
          expect screen(program).contains(changed_warning) == (theirs is not none)
          expect read_file(saved_election) == (theirs else storage.encode(ours))
          has_been_saved = has_been_saved or theirs is none
        }
        1 => {
          if read_file(saved_election) is not none { remove_file(saved_election) }
          theirs = none
          expect becomes_true(3s, () => not screen(program).contains("NOT SAVED"))
          has_been_saved = has_been_saved or ours != harbor_works()
        }
        2 => {
          // The file that was opened only counts as somebody else's once we've saved over it.
          versions: List<Text> = [with_a_fifth_list(), "\{ half", "", opened + " ", opened]
          version = versions[rng.below(versions.size - Int(not has_been_saved))]
          write_file(saved_election, version)
          theirs = version
        }
        else => wait(2s)
      }

      expect theirs is none or read_file(saved_election) == theirs
    }

    (key, exit_code) = [("q", 0), (interrupt, 130), ("", 143)][rng.below(3)]
    if key == "" { program.signal(:term) } else { program.type_text(key) }
    if theirs is none {
      expect program.wait_for_exit(2s) == exit_code
      expect printed_working() == working.text(ours)
    } else {
      expect program.wait_for_exit(2s) == if key == "" { 143 } else { 1 }
      expect program.stdout().contains(storage.encode(ours)) and read_file(saved_election) == theirs
    }
  })
}

test "a change that comes while a slow save waits for the disk is left alone too" with scenarios {
  delay = 25ms + 50ms * each(0..8)
  scenarios.run(main, autostart: false, () => {
    program = open(harbor_works())
    set_disk_fault(:slow(100ms))
    program.type_text("2v80\r")
    wait(delay)
    write_file(saved_election, "\{ half")
    program.type_text("q")
    expect program.wait_for_exit(2s) == 1 and read_file(saved_election) == "\{ half"
    expect program.stdout().contains(storage.encode(with_shop_floor_at(80)))
  })
}
