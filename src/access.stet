// Who is calling. Administrators' tokens come from a setting, and they issue the servers' keys.
import codec
import server/auth
import server/config
import server/http
import ./state { database }

const server_role = 0
pub const admin_role = 1

// This keeps a server's id apart from that of an administrator with the same name.
const server_prefix = "server:"

pub type Admin = http.Staff<Text>

pub fn sign_in(admins: config.Tokens, request: http.SignInRequest) -> auth.SignIn<Text> {
  if auth.verify_token(request.bearer(), admins) is some(proof) {
    return auth.by_proof(proof, admin_role)
  }

  auth.by_hash(request.bearer(), hash => {
    (name, _) =
      database.state().servers.find(it => it.key_hash, codec.hex(hash)) else return :unknown
    :found("{server_prefix}{name}", server_role)
  })
}
