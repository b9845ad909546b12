// These tests run the real main on a simulated network and clock.
import tasks
import server/scenarios { checkpoint, send_sigterm, wait, write_bytes }
import ./helpers { dated, frames }

fn with_server(scenario: fn()) {
  scenarios.run(main, settings: ["--listen", "127.0.0.1:8090"], scenario)
}

// Sends text on the named connection, which stays open, and returns what arrives.
fn send(connection: Str, text: Str) -> Text {
  write_bytes(connection, text, 1s).bytes().utf8_lossy()
}

fn connect(connection: Str) {
  expect send(connection, "") == "OK camera clock renaming session; HELP lists the commands\n"
}

fn listing_request(lines: [Text]) -> Text {
  "LISTING\n" + lines.map(line => "{dated(line)}\n").join("") + "END\n"
}

const wedding: List<Text> = [
  "r5 14:00:00 r5/IMG_1.CR3",
  "r5 14:00:00 r5/IMG_1.JPG",
  "r5 - r5/IMG_1.xmp",
  "r5 14:05:00 r5/IMG_2.CR3",
  "r5 17:00:00 r5/IMG_3.CR3",
  "z6 15:02:00 z6/DSC_1.NEF",
  "z6 15:05:00 z6/DSC_2.NEF",
]

test "the server greets, helps and says goodbye" with scenarios {
  with_server(() => {
    connect("a")
    expect send("a", "\r\nhelp\r\n").contains("help QUIT                  end the session\nOK ")

    reply = write_bytes("a", "QUIT\n", 1s)
    expect reply.bytes() == "OK bye\n" and reply.is_closed()
  })
}

test "HELP shows NEAR, FIND, the answer to a search and INTO" with scenarios {
  with_server(() => {
    connect("a")
    reply = send("a", "HELP\n")
    for form in ["NEAR [A B] [WITHIN]", "FIND A", "SAME B", "NAME PREFIX [PAUSE] [INTO FOLDER]"] {
      expect reply.contains("help {form}  ")
    }
  })
}

test "a stranger's protocol closes the connection" with scenarios {
  with_server(() => {
    connect("a")
    reply = write_bytes("a", "EHLO there\nHELP\n", 1s)
    expect reply.bytes() == "ERR unknown that isn't a command; try HELP\n" and reply.is_closed()
  })
}

test "a shutdown doesn't wait for an idle client" with scenarios {
  with_server(() => {
    connect("a")
    since = checkpoint()
    send_sigterm()
    expect since.exit_codes() == [0]
    expect checkpoint().at - since.at < 1000
  })
}

test "a listing is summed up, and a session takes only one" with scenarios {
  with_server(() => {
    connect("a")
    reply = send("a", listing_request(wedding))
    expect reply.starts_with("camera r5 has 3 pictures\ncamera z6 has 2 pictures\n")
    expect reply.ends_with("OK 5 pictures in 7 files\n")
    expect send("a", listing_request(wedding))
      == "ERR state this session has its listing; connect again\n"
  })
}

test "a bad listing is refused whole, and can be sent again" with scenarios {
  with_server(() => {
    connect("a")
    expect send("a", "LISTING\nQUIT\n\n{"x".repeat(3000)}\n- - a\n- - A\nend\n") == """
      problem line 1: expected CAMERA TIME PATH
      problem line 3: it's over 2048 bytes
      problem line 5: A repeats line 4
      ERR listing 3 problems; send the whole listing again

      """
    expect send("a", listing_request(wedding)).ends_with("OK 5 pictures in 7 files\n")
  })
}

test "a typing mistake doesn't end a session that has a listing" with scenarios {
  with_server(() => {
    connect("a")
    _ = send("a", listing_request(wedding))
    expect send("a", "SAEM\n{"x".repeat(3000)}\nSAME 'a\nQUIT\n") == """
      ERR unknown that isn't a command; try HELP
      ERR unknown a line is at most 2048 bytes
      ERR usage a quote is left open
      OK bye

      """
  })
}

test "clients that give opposite clues at once don't disturb each other" with scenarios {
  with_server(() => {
    for i in 0..2 {
      connect("client-{i}")
      expect send("client-{i}", "CLOCKS\n") == "ERR state send a LISTING first\n"
      _ = send("client-{i}", listing_request(wedding))
    }

    given = ["BEFORE IMG_1 DSC_1\n", "AFTER IMG_1 DSC_1\n"]
    replies = simulate(only: [], () => tasks.map_index(2, i => send("client-{i}", given[i])))
    expect replies.all(reply => reply.ends_with("OK clue 1 accepted\n"))
    expect send("client-1", "CLUES\n") == "clue 1 BEFORE z6/DSC_1.NEF r5/IMG_1.CR3\nOK 1 clue\n"
  })
}

test "a whole session ends with the rename list and its reverse" with scenarios {
  with_server(() => {
    connect("a")
    reply = send("a", listing_request(wedding) + "SAME IMG_2 DSC_2 0s\nNAME w\nCONFIRM\n")
    expect reply.ends_with("""
      CONFIRM accepts
      rename r5/IMG_1.CR3 r5/w-01-0001.CR3
      rename r5/IMG_1.JPG r5/w-01-0001.JPG
      rename r5/IMG_1.xmp r5/w-01-0001.xmp
      rename z6/DSC_1.NEF z6/w-01-0002.NEF
      rename r5/IMG_2.CR3 r5/w-01-0003.CR3
      rename z6/DSC_2.NEF z6/w-01-0004.NEF
      rename r5/IMG_3.CR3 r5/w-02-0005.CR3
      reverse r5/w-02-0005.CR3 r5/IMG_3.CR3
      reverse z6/w-01-0004.NEF z6/DSC_2.NEF
      reverse r5/w-01-0003.CR3 r5/IMG_2.CR3
      reverse z6/w-01-0002.NEF z6/DSC_1.NEF
      reverse r5/w-01-0001.xmp r5/IMG_1.xmp
      reverse r5/w-01-0001.JPG r5/IMG_1.JPG
      reverse r5/w-01-0001.CR3 r5/IMG_1.CR3
      OK 7 files to rename

      """)
  })
}

test "a listing's stems are matched up before its files are grouped" with scenarios {
  with_server(() => {
    connect("a")
    expect send("a", listing_request(["om 10:00:00 a.ORI", "om - a.ORI.xmp"]))
      .ends_with("OK 1 picture in 2 files\n")
  })
}

const silent_too_long = "ERR closing the session was silent for too long\n"

fn start_with_a_listing(connection: Str) {
  connect(connection)
  reply = send(connection, listing_request(["a 14:00:00 a.JPG", "b 14:00:00 b.JPG"]))
  expect reply.ends_with("OK 2 pictures in 2 files\n")
}

fn start_with_a_clue(connection: Str) {
  start_with_a_listing(connection)
  expect send(connection, "SAME a b\n").ends_with("OK clue 1 accepted\n")
}

test "clues outlast ten minutes of silence partway through a request" with scenarios {
  with_server(() => {
    for name in ["listing", "line"] { start_with_a_clue(name) }
    connect("first")
    for name in ["listing", "first"] { expect send(name, "LISTING\n") == "" }
    expect send("line", "BEFORE a ") == ""

    wait(630s)
    expect send("listing", "END\n").starts_with("ERR state")
    expect send("listing", "CLUES\n") == "clue 1 SAME a.JPG b.JPG\nOK 1 clue\n"
    expect send("line", "b\n").ends_with("OK clue 2 accepted\n")
    expect send("first", "") == silent_too_long
  })
}

// Each is a request that's cut in two, where a client might fall silent.
const split_requests: List<(Text, Text)> = [
  ("", "CLUES\n"),
  ("C", "LUES\n"),
  ("CLUES\r", "\n"),
  ("\nHELP\nCLU", "ES\n"),
  ("LISTING\n", "END\n"),
  ("LISTING\nc - c.JPG\nc - d", ".JPG\nEND\n"),
  ("LISTING\n{"x".repeat(3000)}", "\nEND\n"),
  ("LISTING\nEND\nLISTING\nEN", "D\n"),
]

type Progress = greeted | has_listing | has_clue

test "wherever it falls silent, a session lasts 12 hours with a listing and 10 minutes without"
    with scenarios {
  (start, rest) = each(split_requests)
  progress = each(Progress.all)
  limit = if progress is :greeted { 10m } else { 12h }
  with_server(() => {
    for name in ["back", "gone"] {
      match progress {
        :greeted => connect(name)
        :has_listing => start_with_a_listing(name)
        :has_clue => start_with_a_clue(name)
      }

      _ = send(name, start)
    }

    wait(limit - 30s, jumps: 10)
    expect send("back", "{rest}QUIT\n").ends_with("OK bye\n")
    wait(60s)
    expect send("gone", "") == silent_too_long
  })
}

fn serve_one_client() -> u8 {
  _ = listener.serve(
    "127.0.0.1",
    scenarios.port,
    listener.Options { ..talk.options, max_connections: 1 },
    _ => {},
    connection => talk.handle_connection(edit connection),
    talk.send_goodbye,
  )
  0
}

test "a silent session with a listing doesn't lose its place to a newcomer" with scenarios {
  (start, rest) = each(split_requests)
  scenarios.run(serve_one_client, () => {
    start_with_a_clue("a")
    _ = send("a", start)
    wait(each(5m, 11h), jumps: 10)
    expect write_bytes("b", "", 30s).bytes() == "ERR closing the server is full\n"
    expect send("a", "{rest}CLUES\n").ends_with("clue 1 SAME a.JPG b.JPG\nOK 1 clue\n")
  })
}

test "a full server keeps a session that's silent twice in one request" with scenarios {
  scenarios.run(serve_one_client, () => {
    start_with_a_clue("a")
    for line in ["LISTING\n", "c - c.JPG\n"] {
      expect send("a", line) == ""
      wait(11h, jumps: 10)
    }

    expect write_bytes("b", "", 30s).bytes() == "ERR closing the server is full\n"
    expect send("a", "END\n").starts_with("ERR state")
  })
}

test "a client may stop reading a long reply for a minute, and no longer" with scenarios {
  lines = frames("r5 14:00:00 {"x".repeat(300)}/", 200)
  pause = each(55s, 65s)
  with_server(() => {
    connect("a")
    _ = send("a", listing_request(lines) + "NAME w\n")
    _ = write_bytes("a", "CONFIRM\n", 0s)
    wait(pause)
    expect send("a", "").ends_with("OK 200 files to rename\n") == (pause < 60s)
  })
}
