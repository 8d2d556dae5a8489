// Who a client is, and what they may do.
import net
import server/auth_throttle
import server/config
import ./mine { Command }

// `number` stands for the role in the tokens file.
table Role   | number: Int {
  loader     | 1
  shift_boss | 2
  supervisor | 3
  engineer   | 4
}

// Only `sign_in` makes one.
pub type User { pub readonly name: Text, roles: List<Role> }

pub type SignInError = bad_token | try_later

// Someone who's listed more than once has all of those roles, whichever token they use.
pub fn sign_in(socket: net.Conn, token: Str, tokens: config.Tokens) -> User fails SignInError {
  // The user is whoever this token belongs to. It's only turned away if the library did so, and for
  // the library's reason.
  claim if succeeds {
    any auth_throttle.verify_token_text(_, checked, listed) returned :valid(owner) {
      checked == token and identical(listed, tokens) and owner == result.name
    }
  } else {
    auth_throttle.verify_token_text never returned :valid(_)
  }

  claim if fails {
    any auth_throttle.verify_token_text(_, checked, listed) returned verdict {
      checked == token
        and identical(listed, tokens)
        and (verdict is :try_later) == (fails SignInError.try_later)
    }
  }

  // They may run the commands of their own jobs, and no others.
  claim if succeeds {
    every command: Command {
      result.may_run(command) == has_job_for(tokens, result.name, command)
    }
  }

  match auth_throttle.verify_token_text(socket, token, tokens) {
    :valid(name) => {
      User { name, roles: Role.all.filter(role => tokens.names_with(role.number).has(name)) }
    }
    :invalid => fail SignInError.bad_token
    :try_later => fail SignInError.try_later
  }
}

pub fn User.may_run(self, command: Command) -> Bool { @roles.has(role_for(command)) }

fn role_for(command: Command) -> Role {
  match command {
    :set_model(_, _, _) | :add_stope(_, _) | :revise(_, _, _) | :add_point(_, _) => :engineer
    :plan(_, _, _) => :engineer
    :report(_, _, _) => :loader
    :correct(_, _, _) | :strike(_, _, _) => :shift_boss
    :close(_, _, _) | :reopen(_, _, _) => :supervisor
  }
}

// Who may do what, by the numbers that README.md gives for the tokens file.
pub spec fn has_job_for(tokens: config.Tokens, person: Text, command: Command) -> Bool {
  is_loader = tokens.names_with(1).has(person)
  is_shift_boss = tokens.names_with(2).has(person)
  is_supervisor = tokens.names_with(3).has(person)
  is_engineer = tokens.names_with(4).has(person)

  match command {
    :report(_, _, _) => is_loader
    :correct(_, _, _) | :strike(_, _, _) => is_shift_boss
    :close(_, _, _) | :reopen(_, _, _) => is_supervisor
    :add_stope(_, _) | :revise(_, _, _) | :add_point(_, _) | :set_model(_, _, _) => is_engineer
    :plan(_, _, _) => is_engineer
  }
}
