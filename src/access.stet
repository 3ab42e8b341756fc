// Who is calling. Administrators' tokens come from a setting.
import server/auth
import server/config
import server/http

pub const admin_role = 1

pub type Admin = http.Staff<Text>

pub fn sign_in(admins: config.Tokens, request: http.SignInRequest) -> auth.SignIn<Text> {
  auth.by_proof(auth.verify_token(request.bearer(), admins), admin_role)
}
