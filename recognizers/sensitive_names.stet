// The field names whose values are secret.

pub type Kind = password | token

// A name is sensitive if its letters end with one of these, as "DB_PASSWORD2" and "x-api-key" do.
pub table Ending       | kind: Kind | is_header: Bool {
  password             | :password  | false
  passwords            | :password  | false
  passwordconfirmation | :password  | false
  passwordhash         | :password  | false
  passwd               | :password  | false
  passphrase           | :password  | false
  pass                 | :password  | false
  pwd                  | :password  | false
  token                | :token     | false
  secret               | :token     | false
  secrets              | :token     | false
  secretkey            | :token     | false
  secretkeybase        | :token     | false
  apikey               | :token     | false
  apikeys              | :token     | false
  accesskey            | :token     | false
  privatekey           | :token     | false
  encryptionkey        | :token     | false
  signingkey           | :token     | false
  credential           | :token     | false
  credentials          | :token     | false
  sessionid            | :token     | false
  authorization        | :token     | true
  cookie               | :token     | true
}

// An ending doesn't count if one of these is the whole last word, as it isn't in "STANDBY_PASS".
pub const harmless_words = ["bypass", "compass"]

// Any other name is a password's if it has this with no "." after it, as "DB_PASSWORD_PROD" does.
pub const password_part = "password_"
