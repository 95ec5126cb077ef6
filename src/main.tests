// These tests run the real main on a simulated machine, where waiting takes no time.
import tasks
import unix
import extra/tui
import server/scenarios {
  HostProcess, becomes_true, main_host, read_file, run_command, start_command, write_file,
}
import ./page
import ./sheet
import ./starter

const library_file = "characters/library.json"

fn on_machine(scene: fn()) { scenarios.run(main, autostart: false, scene) }

fn screen(program: HostProcess) -> Text {
  var pane = tui.Pane.new(80, 24, 0)
  _ = pane.push(program.terminal_output().bytes)
  pane.frame(0).text()
}

// Types the keys, and waits for the screen to show the text.
fn press(program: HostProcess, keys: Str, expected: Str) {
  program.type_text(keys)
  expect becomes_true(2s, () => screen(program).contains(expected))
}

fn start(arguments: Str = "") -> HostProcess {
  program = start_command(arguments, has_terminal: true)
  press(program, "", "Stroke Order Sheets")
  _ = tasks.sleep(1s)
  program
}

// This also checks that the terminal is put back.
fn exit_after(program: HostProcess, keys: Str) -> Int? {
  program.type_text(keys)
  code = program.wait_for_exit(10s)
  expect not screen(program).contains("Stroke Order Sheets")
  code
}

// The starter's lesson has five characters.
fn lesson_size(file: Str = library_file) -> Int? { read_file(file)?.count(`"is_in_lesson":true`) }

test "the last change is saved at q or Ctrl-C, and is there next time" with scenarios {
  on_machine(() => {
    expect exit_after(start("week"), " q") == 0 and lesson_size("week/library.json") == 6
    expect exit_after(start("week"), " \x03") == 130 and lesson_size("week/library.json") == 5
  })
}

test "after a signal, the last change is saved and the terminal is put back" with scenarios {
  signal: unix.SignalKind = each(:hup, :term)
  on_machine(() => {
    program = start()
    program.type_text(" ")
    _ = tasks.sleep(10ms)
    program.signal(signal)
    expect exit_after(program, "") == (if signal is :hup { 129 } else { 143 })
    expect lesson_size() == 6
  })
}

test "a change is saved without waiting for the end" with scenarios {
  on_machine(() => {
    program = start()
    program.type_text(" ")
    _ = tasks.sleep(500ms)
    program.signal(:kill)
    expect lesson_size() == 6
  })
}

test "two copies that are used at once don't overwrite each other's work" with scenarios {
  on_machine(() => {
    (first, second) = (start(), start())
    write_file("characters/unsaved-1.json", "an earlier rescue")
    first.type_text(" q")
    second.type_text("\x1b[B q")
    expect [first, second].filter_map(program => program.wait_for_exit(10s)).sorted() == [0, 1]
    expect [library_file, "characters/unsaved-2.json"]
        .filter_map(file => lesson_size(file))
        .sorted()
      == [4, 6]
    expect read_file("characters/unsaved-1.json") == "an earlier rescue"
  })
}

test "a library that's deleted while the program is open is back when she leaves" with scenarios {
  on_machine(() => {
    program = start()
    program.type_text(" ")
    _ = tasks.sleep(1s)
    main_host().edit_disk(disk => { _ = disk.files.swap_remove(library_file) })
    expect lesson_size() is none
    expect exit_after(program, "q") == 0 and lesson_size() == 6
  })
}

test "a library that's damaged while the program is open is rescued when she leaves"
    with scenarios {
  on_machine(() => {
    program = start()
    program.type_text(" ")
    _ = tasks.sleep(1s)
    write_file(library_file, "")
    expect exit_after(program, "q") == 1 and lesson_size("characters/unsaved-1.json") == 6
    expect read_file(library_file) == ""
  })
}

test "a new character is rescued if an older library is put back before she leaves" with scenarios {
  on_machine(() => {
    expect exit_after(start(), "q") == 0
    older = read_file(library_file) else panic("the starter's is saved")
    program = start()
    press(program, "nshi\r", "Drawing shi")
    press(program, "\x1b", "Stroke Order Sheets")
    _ = tasks.sleep(1s)
    saved = read_file(library_file) else panic("it's saved as she works")
    write_file(library_file, older)

    expect exit_after(program, "q") == 1 and read_file(library_file) == older
    expect read_file("characters/unsaved-1.json") == saved and saved.contains(`"shi"`)
    expect program.terminal_output().contains(
      "another program has changed library.json. Your drawings are in characters/unsaved-1.json"
    )
  })
}

table Leaving  | usual_code: Int {
  q            | 0
  ctrl_c       | 130
  end_of_input | 130
  hup          | 129
  term         | 143
}

fn leave(program: HostProcess, leaving: Leaving) -> Int? {
  match leaving {
    :q => program.type_text("q")
    :ctrl_c => program.type_text("\x03")
    :end_of_input => program.close_input()
    :hup => program.signal(:hup)
    :term => program.signal(:term)
  }

  program.wait_for_exit(10s)
}

test "however she leaves a replaced library, she's told unless her drawings are as they began"
    with scenarios {
  (leaving, is_new_folder, toggles) = (each(Leaving.all), each(false, true), each(0, 1, 2))
  on_machine(() => {
    if not is_new_folder { expect exit_after(start(), "q") == 0 }
    program = start()
    for _ in 0..toggles {
      program.type_text(" ")
      _ = tasks.sleep(1s)
    }

    (hers, other) = (read_file(library_file), library_with(""))
    write_file(library_file, other)
    is_changed = toggles == 1
    expect leave(program, leaving) == if is_changed { 1 } else { leaving.usual_code }
    expect read_file(library_file) == other
    expect read_file("characters/unsaved-1.json") == if is_changed { hers } else { none }
    expect program.terminal_output().contains("are in characters/unsaved-1.json") == is_changed
  })
}

test "a library that arrives before the starter's is written only troubles her if she changed it"
    with scenarios {
  is_changed = each(false, true)
  on_machine(() => {
    main_host().edit_disk(disk => disk.free_bytes = 0)
    program = start()
    expect read_file(library_file) is none
    main_host().edit_disk(disk => disk.free_bytes = 1 << 20)
    write_file(library_file, library_with(""))
    press(program, if is_changed { " " } else { "" }, "another program")
    expect exit_after(program, "q") == if is_changed { 1 } else { 0 }
    expect lesson_size("characters/unsaved-1.json") == if is_changed { some(6) } else { none }
    expect read_file(library_file) == library_with("")
  })
}

test "undoing a saved change is rescued if another program kept that from being saved"
    with scenarios {
  on_machine(() => {
    program = start()
    program.type_text(" ")
    _ = tasks.sleep(1s)
    write_file(library_file, library_with(""))
    press(program, " ", "Not saved")
    expect exit_after(program, "q") == 1 and lesson_size("characters/unsaved-1.json") == 5
  })
}

test "a copy that has nothing to save leaves quietly after another's change" with scenarios {
  on_machine(() => {
    idle = start()
    expect exit_after(start(), " q") == 0
    expect exit_after(idle, "q") == 0 and lesson_size() == 6
  })
}

test "a full disk is shown, and the save is tried again" with scenarios {
  on_machine(() => {
    program = start()
    main_host().edit_disk(disk => disk.free_bytes = 0)
    press(program, " ", "Not saved")
    main_host().edit_disk(disk => disk.free_bytes = 1 << 20)
    expect becomes_true(1s, () => not screen(program).contains("Not saved"))
    expect lesson_size() == 6 and exit_after(program, "q") == 0
  })
}

test "drawings that can't be saved anywhere are printed" with scenarios {
  on_machine(() => {
    program = start()
    main_host().edit_disk(disk => disk.free_bytes = 0)
    expect exit_after(program, " q") == 1 and lesson_size() == 5
    expect program.terminal_output().count(`"is_in_lesson":true`) == 6
  })
}

test "however she leaves a full disk, the exit code is 1" with scenarios {
  leaving = each(Leaving.all)
  on_machine(() => {
    program = start()
    main_host().edit_disk(disk => disk.free_bytes = 0)
    press(program, " ", "Not saved")
    expect leave(program, leaving) == 1
    expect program.terminal_output().contains("Your drawings are printed above")
  })
}

test "a signal ends the program even if the last save hangs" with scenarios {
  on_machine(() => {
    program = start()
    program.type_text(" ")
    _ = tasks.sleep(10ms)
    _ = main_host().edit_disk(disk => disk.stall(library_file))
    expect leave(program, :term) == 143
  })
}

test "a crash, a power cut or a bad disk leaves the old library or the new one" with scenarios {
  on_machine(() => {
    program = start()
    var code: Int? = none
    simulate(() => {
      program.type_text(" q")
      code = program.wait_for_exit(1m)
    })

    expect exit_after(start(), "q") == 0
    expect lesson_size() == 6 or (lesson_size() == 5 and code != 0)
  })
}

fn library_with(part: Str) -> Text { `{"drawings":[[1,{"name":"a","parts":[` + part + `]}]]}` }

fn damaged_libraries() -> List<Text> {
  area = `"area":{"across":{"low":0,"high":9},"down":{"low":0,"high":9}}}}`
  [
    "",
    library_with(`{"stroke":{"points":[]}}`),
    library_with(`{"stroke":{"points":[{"x":0,"y":0},{"x":2401,"y":0}]}}`),
    library_with(`{"component":{"component":1,` + area),
    library_with(`{"component":{"component":2,` + area),
    `{"drawings":[[1,{"name":"a"}],[1,{"name":"b"}]]}`,
  ]
}

test "any library that would be refused leads to a rescue, even if she changed nothing"
    with scenarios {
  damaged = each(damaged_libraries())
  on_machine(() => {
    program = start()
    write_file(library_file, damaged)
    expect exit_after(program, "q") == 1 and lesson_size("characters/unsaved-1.json") == 5
    expect program.terminal_output().contains("library.json is damaged")
    expect read_file(library_file) == damaged
  })
}

test "a damaged library is refused, and left as it is" with scenarios {
  damaged = each(damaged_libraries())
  on_machine(() => {
    write_file(library_file, damaged)
    outcome = run_command("")
    expect outcome.exit_code == 1 and outcome.stderr.contains("library.json is damaged")
    expect read_file(library_file) == damaged
  })
}

test "it says so if there's no terminal" with scenarios {
  on_machine(() => {
    outcome = run_command("")
    expect outcome.exit_code == 1 and outcome.stderr.contains("can't use the terminal")
  })
}

test "p writes the sheet, or says why it can't" with scenarios {
  on_machine(() => {
    program = start()
    press(program, "sp", "Saved characters/sheet.html.")
    expect read_file("characters/sheet.html")?.count("class='added'") == 2 + 4 + 8 + 6 + 6
    main_host().edit_disk(disk => disk.free_bytes = 0)
    press(program, "p", "The sheet wasn't saved")
  })
}

test "the sheet that's written has the latest correction, and the latest lesson" with scenarios {
  on_machine(() => {
    program = start()
    press(program, "sp", "Saved characters/sheet.html.")
    press(program, "\x1b", "Stroke Order Sheets")

    // She takes 人 out of the lesson, and turns the first stroke of 木 round.
    press(program, "\x1b[B \x1b[B\x1b[B\rf", "1  left")
    press(program, "\x1b", "Stroke Order Sheets")
    press(program, "sp", "Saved characters/sheet.html.")

    var library = starter.library(), tree = copy library.drawings[4]
    tree.parts[0] = :stroke(library.strokes(4)[0].reversed())
    library.put(4, tree)
    expect read_file("characters/sheet.html") == page.html(sheet.rows(library)[1..]).text()
  })
}

test "the last change is saved if the terminal's input ends" with scenarios {
  on_machine(() => {
    program = start()
    program.type_text(" ")
    _ = tasks.sleep(10ms)
    program.close_input()
    expect program.wait_for_exit(10s) == 130 and lesson_size() == 6
  })
}

// She adds a character, library.json is replaced with this, and her terminal is closed.
fn lose_terminal_after(replacement: Str) {
  program = start()
  press(program, "nshi\r", "Drawing shi")
  _ = tasks.sleep(1s)
  write_file(library_file, replacement)
  expect leave(program, :hup) == 1
}

test "she's told about a rescue at every start, until she renames the file" with scenarios {
  on_machine(() => {
    lose_terminal_after(library_with(""))
    for _ in 0..2 {
      program = start()
      expect screen(program).contains("unsaved-1.json") and not screen(program).contains("shi")
      expect exit_after(program, "q") == 0
    }

    rescued = read_file("characters/unsaved-1.json") else panic("it's left alone")
    main_host().edit_disk(disk => { _ = disk.files.swap_remove("characters/unsaved-1.json") })
    write_file(library_file, rescued)
    program = start()
    expect screen(program).contains("shi") and not screen(program).contains("unsaved")
  })
}

test "a refusal to start names the rescued file" with scenarios {
  on_machine(() => {
    lose_terminal_after(`{"drawings":[`)
    outcome = run_command("")
    expect outcome.exit_code == 1 and outcome.stderr.contains("library.json is damaged")
    expect outcome.stderr.contains("unsaved-1.json")
  })
}

const other_names = [
  "unsaved-.json", "unsaved--1.json", "unsaved-1a.json", "unsaved-1.json.bak", "my-unsaved-1.json",
  "unsaved-0.json/in-a-folder",
]

// Returns the words on the screen or in the refusal, however they're wrapped.
fn words_at_start(is_refused: Bool) -> Text {
  shown = if is_refused { run_command("week").stderr } else { screen(start("week")) }
  shown.words().list().join(" ")
}

test "whatever her folder holds, a start names the lowest rescue and counts them, and leaves them be"
    with scenarios {
  numbers: List<Text> = each([], ["1"], ["7"], ["2", "10"], ["9", "10", "123456789012345678901"])
  library = each<Text?>(none, library_with(""), "cut short")
  on_machine(() => {
    names = numbers.map(number => "unsaved-{number}.json") + other_names.map(name => copy name)
    for name in names { write_file("week/{name}", name) }
    if library is some(contents) { write_file("week/library.json", contents) }

    words = words_at_start(is_refused: library == "cut short")
    expect words.count("unsaved") == min(numbers.size, 1)
    if numbers.first() is some(lowest) {
      expect words.contains("unsaved-{lowest}.json")
      expect words.contains("Renaming it to library.json brings those drawings back")
      expect words.contains("of {numbers.size} files") == (numbers.size > 1)
    }

    for name in names { expect read_file("week/{name}") == name }
  })
}

test "the news of a rescue stays until her first key, with the rest of the screen" with scenarios {
  on_machine(() => {
    write_file("characters/unsaved-1.json", "")
    program = start()
    _ = tasks.sleep(1m)
    for text in ["unsaved-1.json", "Stroke Order Sheets", "好", "quit"] {
      expect screen(program).contains(text)
    }

    program.type_text(each("\x1b[B", "z", "n"))
    expect becomes_true(2s, () => not screen(program).contains("unsaved"))
  })
}

test "a start with no terminal names the rescued file too" with scenarios {
  on_machine(() => {
    write_file("characters/unsaved-1.json", "")
    expect run_command("").stderr.contains("unsaved-1.json")
  })
}
