// Handles one connection: it reads each request, and sends the reply. Connections share nothing.
import cores
import net
import tasks
import server/listener { Connection }
import ./commands { Request }
import ./entries { Entry, Remark }
import ./listing { Listing, max_files }
import ./refusal { Refusal }
import ./replies
import ./session { Session }

const max_line_size = 2048
const max_listing_size = 8 << 20

// About what it takes to sort out a listing, or to build a reply that names every file.
const working_memory_per_file = 8192

// INTO's folder is in two lines for each file, and each is held about three times as it's sent.
const folder_copies_per_file = 6

const idle_timeout_with_listing = 12h

// With no read_timeout, a session's idle timeout also applies partway through a request.
pub const options: listener.Options = listener.Options {
  idle_timeout: 10m,
  write_timeout: 60s,
  shutdown_timeout: 4s,
  files_per_connection: 0,
  memory_per_connection: 32 << 20,
  limits: tasks.Limits { cpu: :per_slice(60s), memory: 1 << 30 },
}

pub fn handle_connection(edit connection: Connection) {
  connection.send("OK camera clock renaming session; HELP lists the commands\n")
  var session: Session? = none
  loop {
    connection.mark_idle()
    is_open = serve_request(edit connection, edit session) catch Refusal(refusal) {
      connection.send(refusal.reply())

      // A client that begins with nonsense may be speaking some other protocol. But once there's
      // a listing, a typing mistake mustn't cost the photographer her clues.
      refusal.code is not :unknown or session is not none
    }

    if not is_open { return }
  }
}

// Returns false if the client has quit.
fn serve_request(edit connection: Connection, edit session: Session?) -> Bool {
  line = read_line(edit connection)
    else fail Refusal { code: :unknown, message: "a line is at most {max_line_size} bytes" }
  if line.trim().is_empty() { return true }

  match commands.parse(line) {
    :help => connection.send(replies.ok(commands.help(), commands.help_summary))
    :quit => {
      connection.send("OK bye\n")
      return false
    }
    :listing => serve_listing(edit connection, edit session)
    :on_listing(request) => serve_on_listing(edit connection, edit session, request)
  }

  true
}

fn serve_listing(edit connection: Connection, edit session: Session?) {
  (listed, unreadable) = read_listing(edit connection)
  if session is not none {
    fail Refusal { code: :state, message: "this session has its listing; connect again" }
  }

  connection.reserve_memory(listed.size * working_memory_per_file)
  (started, reply) =
    cores.compute(() => start(listed, unreadable)) else fail listener.EndReason.aborted
  session = started
  keep_through_silence(edit connection)
  connection.send(reply)
}

fn serve_on_listing(edit connection: Connection, edit session: Session?, request: Request) {
  current = session else fail Refusal { code: :state, message: "send a LISTING first" }
  if memory_for(request, current) is some(bytes) { connection.reserve_memory(bytes) }

  (changed, reply) = cores.compute(() => run(current, request)) else fail listener.EndReason.aborted
  session = changed
  connection.send(reply)
}

// The next clue may take a long search, and hanging up would lose the others.
fn keep_through_silence(edit connection: Connection) {
  connection.idle_timeout = idle_timeout_with_listing

  // Otherwise, a full listener would make room for a newcomer by ending a session that has gone
  // quiet partway through a request.
  connection.evict_when_full = :never
}

// The memory to reserve for a request that names every file, or none for any other.
//
// All three get the budget of the largest, which is CONFIRM's, with the folder of the last NAME
// that was accepted. So a NAME is budgeted by the previous one's folder, which is only more than
// it needs. Its own folder is in just one line of its reply, and the copies that it makes to check
// the new paths fit in the working memory.
fn memory_for(request: Request, session: Session) -> Int? {
  if request is not :name(_, _, _) | :preview(_) | :confirm { return none }

  session.file_count() * (working_memory_per_file + folder_copies_per_file * session.folder_size())
}

fn start(listed: [Entry], unreadable: [Remark]) -> (Session, Text) {
  session = Session(Listing(listed, unreadable))
  reply = session.introduce()
  (session, reply)
}

// A request works on a copy, which is cheap, so one that's refused leaves the session as it was.
fn run(take session: Session, request: Request) -> (Session, Text) {
  reply = session.run(request)
  (session, reply)
}

// Reads up to END whatever is wrong, so that no line of a listing is ever taken for a command.
fn read_listing(edit connection: Connection) -> (List<Entry>, List<Remark>) {
  var listed = List<Entry>(), unreadable = List<Remark>(), number = 0, size = 0
  var is_too_large = false
  loop {
    number += 1
    line = read_line(edit connection)
    if line is some(bytes) {
      if bytes.trim().equals_no_case_ascii("END") { break }
      if bytes.trim().is_empty() { continue }
      size += bytes.size
    }

    if listed.size + unreadable.size == max_files or size > max_listing_size {
      is_too_large = true
    } else if line is some(bytes) {
      listed.push(entries.parse(number, bytes)) catch remark { unreadable.push(remark) }
    } else {
      unreadable.push(Remark { line: number, text: "it's over {max_line_size} bytes" })
    }
  }

  if is_too_large {
    most = "{max_files.with_commas()} files and {max_listing_size >> 20} MiB"
    fail Refusal { code: :limit, message: "a listing has at most {most}" }
  }

  (listed, unreadable)
}

// Returns none for a line that's too long, and skips it.
fn read_line(edit connection: Connection) -> List<u8>? {
  connection.read_line(max_line_size) catch :too_long {
    connection.skip_line()
    return none
  }
}

pub fn send_goodbye(socket: net.Conn, reason: listener.EndReason) {
  match reason {
    :full => _ = Net.write(socket, "ERR closing the server is full\n")
    :draining => _ = Net.write(socket, "ERR closing the server is shutting down\n")
    :idle => _ = Net.write(socket, "ERR closing the session was silent for too long\n")
    :too_long | :stopped(_) | :closed | :aborted => {}
  }
}
