// Starting the daemon after its records have been lost or restored.
import io
import system
import server/scenarios { main_host, remove_file, wait, write_file }
import /src/journal
import ./helpers { output, remove_tree, spooled_files, start_daemon, submit, with_daemon, with_q4 }
import ./programs { Post, PostOffice }

with scenarios, Post = PostOffice()

fn rename(from: Str, to: Str) {
  main_host().run_function(() => io.rename(system.any_path(from), system.any_path(to)) catch e {
    panic("{e}")
  })
}

fn make_folder(path: Str) {
  main_host().run_function(() => io.make_folders(system.any_path(path)) catch e { panic("{e}") })
}

fn expect_start_is_refused() {
  daemon = start_daemon(hold: 15s)
  expect daemon.wait_for_exit(5s) == 1 and daemon.stderr().contains("the records are missing")
}

fn data_files() -> Map<Text, List<u8>> {
  main_host().edit_disk(disk => disk.files.filter((path, _) => path.starts_with("data/")))
}

type Loss = folder | files | contents | all_but_a_byte | journals | files_but_a_note

fn lose_records(loss: Loss) {
  for path, contents in data_files().filter((path, _) => path.starts_with("data/store/")) {
    match loss {
      :contents => write_file(path, "")
      :all_but_a_byte => write_file(path, contents.first_items(1))
      :journals => if path.ends_with(".0") or path.ends_with(".1") { remove_file(path) }
      :folder | :files | :files_but_a_note => remove_file(path)
    }
  }

  if loss is :folder { remove_tree("data/store") }
  if loss is :files_but_a_note { write_file("data/store/README", "being restored") }
}

test "the daemon won't start without its records, and sends everything once they're back" {
  with_q4(hold: 15s, () => {
    main_host().send_sigterm()
    rename("data/store", "aside")
    for _ in 0..2 { expect_start_is_refused() }
    make_folder("data/store")
    expect_start_is_refused()

    remove_tree("data/store")
    rename("aside", "data/store")
    main_host().start()
    wait(30s)
    expect Post.delivered() == [
      "q4/1 ann ann@example.ch a.pdf: contents of a",
      "q4/2 bo bo@example.ch b.pdf: contents of b",
      "q4/3 cy cy@example.ch c.pdf: contents of c",
    ]
  })
}

test "however the records are lost, starting the daemon leaves every file as it was" {
  with_daemon(() => {
    is_frozen = each(false, true)
    _ = submit("q4", ["ann ann a", if is_frozen { "bo other b" } else { "bo bo b" }])
    if each(false, true) { main_host().kill() } else { main_host().send_sigterm() }
    lose_records(each(Loss.all))

    files = data_files()
    for _ in 0..2 {
      daemon = start_daemon(hold: 1m)
      wait(2m)
      expect spooled_files().size == 2 and data_files() == files and daemon.exit_code() == 1
    }
  })
}

test "the store's files are as journal.stet assumes, so a journal that's cut short loses nothing" {
  with_q4(hold: 1m, () => {
    main_host().send_sigterm()
    files = data_files()
    paths = journal.file_names.map(name => "data/store/{name}")
    [spare, in_use] = paths.sorted_by(path => files[path].size) else panic("there are two files")
    expect files[spare].size == journal.header_bytes and files[in_use].size > journal.header_bytes

    if each(false, true) { remove_file(spare) }
    (size, exit_code, message) = each(
      (journal.header_bytes, 1, "the records are missing"),
      (journal.header_bytes + 1, 4, "the journal is damaged"),
    )
    write_file(in_use, files[in_use].first_items(size))
    daemon = start_daemon()
    expect daemon.wait_for_exit(5s) == exit_code and daemon.stderr().contains(message)
    expect spooled_files().size == 3
  })
}

test "the daemon starts without records if it has no documents, or once they're moved away" {
  with_q4(hold: 1m, () => {
    main_host().send_sigterm()
    lose_records(each(:folder, :files))
    match each(0..3) {
      0 => rename("data/spool", "aside")
      1 => for path in spooled_files() { remove_file(path) }
      else => {
        remove_tree("data/spool")
        write_file("data/spool/mail/ann", "not the daemon's")
      }
    }

    main_host().start()
    expect output("status") == "nothing is waiting"
  })
}

test "a crash during the very first upload doesn't keep the daemon from starting" {
  with_daemon("--reviewer 7", () => {
    main_host().power_loss()
    write_file("data/spool/0123456789abcdef0123456789abcdef/document", "private")
    main_host().start()
    expect output("status") == "nothing is waiting" and spooled_files() == []
  })
}

test "older records keep their own documents, and the newer ones are deleted" {
  with_q4(hold: 1m, () => {
    main_host().send_sigterm()
    backup = data_files().filter((path, _) => path.starts_with("data/store/"))
    main_host().start()
    _ = submit("newer", ["ann ann d"])
    main_host().send_sigterm()
    for path, contents in backup { write_file(path, contents) }
    main_host().start()
    expect output("status") == "q4: 3 cooling" and spooled_files().size == 3
  })
}
