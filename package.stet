stet 56 sha384:658c0ceddce032c2ec93ad0d6c2df790ca35b82e3f3ce2910de0543e517042ed50e513aa28f6096ac7d51be6bb79e9c1

// All that this program may access. If its code needs more, stet check says what to add.
limits src/main.stet
  may listen on ($HOST or 127.0.0.1):($PORT or 8080)
  may connect to $SMTP
  may read $BACKUP_SENT
  // `including` lets an operator link a subfolder to another disk, which they name in MORE_DATA.
  may edit ($DATA or data) including $MORE_DATA

  // Nothing may skip the proofs of State.rules.
  nobody may use saved_state.Tx.skip_proof

  // By itself, this takes names that look the same for different ones.
  only share/names may use unicode.name_key

  // An export that says `by anyone` needs one of these, and so does the page that main serves.
  only src/account may use http.IfSignedIn.enter
  only src/account, src/reset, src/main may use http.Anyone.enter
  nobody may use http.Visitor.enter

  // An account is only made by the cook's invitation, or by the settings that add a cook.
  nobody may use members.add_account, members.sign_up, members.sign_up_and_log_in
  nobody may use members.sign_up_by_name, members.sign_up_with_identity, members.sign_up_as_guest
  nobody may use backend.sign_up, backend.sign_up_with_code, members.add_admin_from_env
  only src/people may use members.add_admin_from_env_with

  // These would let code change an account without a cook's permission.
  nobody may use members.allowed_by_app, members.as_self

  // An account holds an email address, which only the cook may see. The other three files are
  // listed because the library looks up accounts for them, to sign in, sign out or reset a password.
  only src/access, src/account, src/reset, src/routes may use members.Members.get
  only src/access may use members.Members.list
  nobody may use members.Members.by_name, members.Members.any_by_name

// The sites that the page may load from or send to. It checks each address against this as it runs (stet doc NEEDS, Pages).
limits site
  may connect to self

ui site/
shared share/  // Both the server and the page may import these files, so anyone can read them.
