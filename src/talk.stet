// Handles one connection: it reads each request, and sends the reply.
import net
import tasks
import server/listener
import ./commands { Command }

const max_line_size = 2048

pub const options: listener.Options = listener.Options {
  idle_timeout: 12h,  // The next clue may take a long search, and hanging up would lose the others.
  read_timeout: 10m,
  shutdown_timeout: 4s,
  files_per_connection: 0,
  limits: tasks.Limits { cpu: :per_slice(10s), memory: 1 << 20 },
}

pub fn handle_connection(edit connection: listener.Connection) {
  connection.send("OK camera clock renaming session; HELP lists the commands\n")
  loop {
    connection.mark_idle()
    line = connection.read_line(max_line_size)
    if line.trim().is_empty() { continue }

    command = commands.parse(line) catch refusal {
      connection.send(refusal.reply())

      // The client may be speaking some other protocol.
      if refusal.code is :unknown { return }
      continue
    }

    match command {
      :help => connection.send(commands.help)
      :quit => return connection.send("OK bye\n")
    }
  }
}

pub fn send_goodbye(socket: net.Conn, reason: listener.EndReason) {
  match reason {
    :full => _ = Net.write(socket, "ERR closing the server is full\n")
    :draining => _ = Net.write(socket, "ERR closing the server is shutting down\n")
    :idle => _ = Net.write(socket, "ERR closing the session was silent for too long\n")
    :too_long | :stopped(_) | :closed | :aborted => {}
  }
}
