// Handles one connection: it reads each line, has the engine carry it out, and sends the reply.
import net
import tasks
import server/config
import server/listener
import ./access { User }
import ./audit
import ./engine
import ./mine { Command }
import ./places { Place }
import ./replies
import ./requests

const max_line_size = 1_024

pub const options: listener.Options = listener.Options {
  idle_timeout: 30m,  // A loader is silent while it hauls or waits for a truck.
  request_read_timeout: 30s,
  shutdown_timeout: 4s,
  files_per_connection: 0,
  limits: tasks.Limits { cpu: :per_slice(10s), memory: 4 << 20 },
}

pub fn handle_connection(edit connection: listener.Connection, tokens: config.Tokens) {
  first_token = requests.login_token(next_line(edit connection)) else {
    audit.log_turned_away("login_first")
    return connection.send("ERR login_first\n")
  }

  place = Place.new()
  var user = log_in(edit connection, place, first_token, tokens) else return
  loop {
    invariant last access.sign_in(_, _, listed) returned signed_in
      and identical(listed, tokens)
      and identical(signed_in, user)
    invariant last Place.give_to(_, holder) returned true and holder == user.name
    invariant every command: Command {
      user.may_run(command) == access.has_job_for(tokens, user.name, command)
    }

    line = next_line(edit connection)
    request = requests.parse(line) catch problem {
      audit.log_bad_line(user, problem)
      connection.send("ERR {problem.text()}\n")

      // The client may be speaking another protocol, so its later lines mustn't run as commands.
      if problem is :unknown_command { return }
      continue
    }

    connection.flush()  // Earlier replies needn't wait for the disk.
    outcome = match request {
      :login(token) => {
        user = log_in(edit connection, place, token, tokens) else return
        continue
      }
      :command(command) => {
        executed = engine.execute(user, command)
        audit.log_command(user, command, executed)
        executed
      }
      :query(query) => engine.look_up(query)
    }

    connection.send("{replies.to_outcome(outcome)}\n")
  }
}

fn next_line(edit connection: listener.Connection) -> List<u8> {
  connection.mark_idle()  // A shutdown doesn't wait for a connection that is between requests.
  connection.read_line(max_line_size)
}

// Replies to a LOGIN, and returns none if it was refused.
fn log_in(
  edit connection: listener.Connection,
  place: Place,
  token: Str,
  tokens: config.Tokens,
) -> User? {
  user = access.sign_in(connection.socket, token, tokens) catch problem {
    audit.log_refused_login(problem)
    connection.send("ERR {problem.name}\n")
    return none
  }

  if not place.give_to(user.name) {
    audit.log_no_place(user)
    connection.send("ERR busy\n")
    return none
  }

  connection.send("OK {user.name}\n")
  user
}

// The listener calls this whenever a connection ends, unless handle_connection returned normally.
pub fn send_goodbye(socket: net.Conn, reason: listener.EndReason) {
  why = match reason {
    :full => "busy"
    :too_long => "line_too_long"
    :draining | :idle | :stopped(_) | :closed | :aborted => return
  }

  audit.log_turned_away(why)
  _ = Net.write(socket, "ERR {why}\n")
}
