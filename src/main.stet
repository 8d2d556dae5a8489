// draw-control --listen HOST:PORT --data FOLDER --tokens FILE
//
// Counts what loaders draw from each stope, and refuses a report that would over-draw it.
// README.md describes the protocol.

import cli
import logging
import net
import system
import tasks
import server/config
import server/listener
import server/state_machine
import ./access
import ./engine { Engine }
import ./places { Holders, Place, Places }
import ./talk

// A command is only run if it's the job of whoever last signed in on its connection, and it's saved
// under their name (rule 9).
claim before engine.submit(stamp, command) inside talk.handle_connection {
  last access.sign_in(_, _, tokens) returned user
    and stamp.by == user.name
    and access.has_job_for(tokens, user.name, command)
}

// Nor is a command refused for the roles of someone who signed in before them.
claim before engine.execute(sender, _) inside talk.handle_connection {
  last access.sign_in returned user and identical(user, sender)
}

// Nobody is shown anything of the mine before they've signed in.
claim before engine.look_up(_) inside talk.handle_connection { last access.sign_in returned _ }

// No request is run on a connection unless whoever is signed in there was given a place for it.
claim before engine.execute(sender, _) inside talk.handle_connection {
  last Place.give_to(_, holder) returned true and holder == sender.name
}

claim before engine.look_up(_) inside talk.handle_connection {
  last access.sign_in returned user
    and last Place.give_to(_, holder) returned true
    and holder == user.name
}

// There's no other way to the mine.
claim never uses Engine except [engine.run, engine.submit, engine.look_up]
claim never uses state_machine.execute except [engine.submit, engine.shrink_mine]
claim never uses state_machine.call_all except [state_machine.execute, state_machine.look_up]

data Options is cli.Cli {
  listen: net.Address,  // where clients connect
  data: cli.File,       // the folder that holds the totals
  tokens: cli.File,     // who may sign in: a name, a role and a token on each line
}

fn serve(address: net.Address, tokens: config.Tokens) {
  has_listened = listener.serve(
    address.host,
    address.port,
    talk.options,
    port => Console.line("listening on {address.line_with_port(port)}"),
    connection => talk.handle_connection(edit connection, tokens),
    talk.send_goodbye,
  )
  if not has_listened { tasks.quit(1) }
}

fn main() {
  system.private_file_modes()  // so that this machine's other users can't read what it saves
  options = cli.read<Options>("draw-control")
  with Log = logging.JsonLogger.new(), Engine = state_machine.new(), Places = Holders.new() {
    tokens = config.tokens_from_file(options.tokens.path())
    engine.run(options.data.path(), () => serve(options.listen, tokens))
  }
}
