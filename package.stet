stet 55 sha384:26ddffcae810c9e652173bd82c143449b901fbec22662ef3d37be99e9c436ea6b13803723d2f2c6d0cbd96cded67af8a

// All that this program may access. If its code needs more, stet check says what to add.
limits src/main.stet
  may listen on ($HOST or 127.0.0.1):($PORT or 8080)
  may read $BACKUP_SENT
  // `including` lets an operator link a subfolder to another disk, which they name in MORE_DATA.
  may edit ($DATA or data) including $MORE_DATA
  only src/join_code may use settings.Secret.expose
  // These put a token in a link, and take it out again.
  only src/links may use new_token.any_token_text, credentials.any_from_text
  // These set and read a cookie that's named after its invitation, and is only sent to links.
  only src/receipt may use http.any_cookie, http.any_wire
  // That would put text in a page without escaping it.
  nobody may use markup.any_html
  // That would exempt a change from the proofs of the rules on stored data.
  nobody may use saved_state.Tx.skip_proof
