// Who is calling. Administrators' tokens come from a setting, and they issue the servers' keys.
import codec
import error
import server/auth
import server/config
import server/http
import server/verbs
import ./state { database }

const server_role = 0
pub const admin_role = 1

// This keeps a server's id apart from that of an administrator with the same name.
const server_prefix = "server:"

pub fn id_of(server: Str) -> Text { "{server_prefix}{server}" }

pub type Admin = http.Staff<Text>

// A file server that has signed in with its own key.
pub check FileServer { pub caller: http.SignedIn<Text>, pub name: Text }

pub FileServer is verbs.Caller<Text> {
  checks = ["file server"]
  fn admit(take by: http.SignedIn<Text>, _given: (), edit _tx: verbs.NoDatabase) -> FileServer {
    if by.role != server_role { fail error.forbidden() }
    name: Text =
      by.id.strip_prefix(server_prefix) else panic("sign_in gives every server the prefix")
    FileServer { caller: by, name }
  }
}

pub fn sign_in(admins: config.Tokens, request: http.SignInRequest) -> auth.SignIn<Text> {
  if auth.verify_token(request.bearer(), admins) is some(proof) {
    return auth.by_proof(proof, admin_role)
  }

  auth.by_hash(request.bearer(), hash => {
    (name, _) =
      database.state().servers.find(it => it.key_hash, codec.hex(hash)) else return :unknown
    :found(id_of(name), server_role)
  })
}
