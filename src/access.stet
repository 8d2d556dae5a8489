// Who a client is, and what they may do.
import net
import server/auth_throttle
import server/config
import ./mine { Command }

// `number` stands for the role in the tokens file.
table Role   | number: Int {
  loader     | 1
  shift_boss | 2
  supervisor | 3
  engineer   | 4
}

// Only `sign_in` makes one.
pub type User { pub readonly name: Text, roles: List<Role> }

pub type SignInError = bad_token | try_later

// Someone who's listed more than once has all of those roles, whichever token they use.
pub fn sign_in(socket: net.Conn, token: Str, tokens: config.Tokens) -> User fails SignInError {
  match auth_throttle.verify_token_text(socket, token, tokens) {
    :valid(name) => {
      User { name, roles: Role.all.filter(role => tokens.names_with(role.number).has(name)) }
    }
    :invalid => fail SignInError.bad_token
    :try_later => fail SignInError.try_later
  }
}

pub fn User.may_run(self, command: Command) -> Bool { @roles.has(role_for(command)) }

fn role_for(command: Command) -> Role {
  match command {
    :set_model(_, _) | :add_stope(_, _) | :revise(_, _) | :add_point(_, _) => :engineer
    :report(_, _, _) => :loader
    :correct(_, _, _) => :shift_boss
    :close(_, _, _) | :reopen(_, _) => :supervisor
  }
}
