// Who is calling, and which rows they may reach. A statement takes each table from one of these
// functions, so a handler can't forget the caller's limits.
import keys
import sql
import server/auth
import server/http { SignedIn }
import server/tables

pub fn sign_in(request: http.SignInRequest, admin_token: keys.Key) -> auth.SignIn<Text> {
  proof = auth.verify_key("ADMIN_TOKEN", request.bearer(), admin_token) catch e {
    return auth.key_unavailable(e)
  }

  auth.by_proof(proof, 0)
}

pub type Schools {}
Schools is tables.Shared { name = "school" }

pub fn managed_schools(_: SignedIn<Text>) -> sql.Writable<Schools, sql.Everyone> { Schools.rows() }
