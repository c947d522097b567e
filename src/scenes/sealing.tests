// Each scene runs in two worlds that differ in an answer, and looks for a reply that shows it.
// Pat answers in only one of two worlds. Ann then tries every route, with Pat's token too, and has
// to be sent the same bytes in both. The test needs someone who can tell the worlds apart, and
// nobody can while it's open, so a witness creates a test in the same step.
import server/scenarios { anonymous }
import server/two_worlds
import ../main { with_server }
import ./helpers/as_founder { acme, close_and_report, create_test, sign_up }
import ./helpers/as_prospect { form_body, invite, post_invitation, send_form }
import ./helpers/page_reader { amounts_in, says_saved }

test "until it closes, nobody can tell that a prospect has answered" with scenarios {
  standard = each("", "25")  // A form with a blank isn't saved, so the worlds still differ.
  two_worlds.run(
    with_server,
    worlds => {
      (ann, witness) = (sign_up("ann"), sign_up("witness"))
      path = create_test(ann)
      pat = invite(ann, path, "pat")
      _ = worlds.secretly(owner: witness, outsiders: [ann, pat.client, anonymous()], () => {
        expect pat.answer("18", "25", "55").status() == 204
        witness.post("/tests", acme)
      })

      _ = pat.answer_on_page("18", standard, "55")
    },
    except: ["POST /tests/:id/close"],
  )
}

// Quinn has answered in both worlds. In one, Pat and Rae do too, and Quinn thinks again. Ann has a
// closed test beside it, and uses the tokens that she kept, with Pat's idempotency key.
test "until it closes, nobody can tell who has answered, how often or what" with scenarios {
  // Her own answers make the worlds more alike, so she also looks without sending any.
  uses_tokens = each(false, true)
  two_worlds.run(
    with_server,
    worlds => {
      (ann, witness) = (sign_up("ann"), sign_up("witness"))
      (path, earlier) = (create_test(ann), create_test(ann))
      _ = invite(ann, earlier, "pat").answer("10", "0", "0")
      _ = close_and_report(ann, earlier)
      (pat, quinn, rae) =
        (invite(ann, path, "pat"), invite(ann, path, "quinn"), invite(ann, path, "rae"))
      pat_with_key = pat.under_key("k")
      _ = quinn.answer("1", "2", "3")
      _ = worlds.secretly(
        owner: witness,
        outsiders: [ann, pat.client, quinn.client, anonymous()],
        () => {
          for prospect in [pat_with_key, quinn, rae, rae] {
            expect prospect.answer("18", "25", "55").status() == 204
            expect says_saved(prospect.answer_on_page("18", "25", "55"))
          }

          witness.post("/tests", acme)
        },
      )

      if uses_tokens {
        _ = quinn.answer("18", "25", "55")  // This guess is right in one world.
        _ = pat_with_key.answer("4", "5", "6")
        _ = pat_with_key.answer_on_page("4", "5", "6")
      }

      _ = post_invitation(ann, path, "rae")
      _ = invite(ann, path, "rae", new_token: true)
    },
    except: ["POST /tests/:id/close"],
  )
}

test "once it closes, only its founder can tell what was answered" with scenarios {
  two_worlds.run(with_server, worlds => {
    (ann, bo) = (sign_up("ann"), sign_up("bo"))
    (path, bos_path) = (create_test(ann), create_test(bo))
    (pat, quinn) = (invite(ann, path, "pat"), invite(ann, path, "quinn"))
    _ = invite(bo, bos_path, "pat").answer("10", "0", "0")
    _ = close_and_report(bo, bos_path)
    _ = worlds.secretly(
      owner: ann,
      outsiders: [bo, pat.client, quinn.client, anonymous()],
      () => pat.answer("18", "25", "55"),
    )
    _ = quinn.answer_on_page("18", "25", "55")
    _ = close_and_report(ann, path)
    _ = pat.answer_on_page("18", "25", "55")
  })
}

// Ann answers on Pat's link to get a receipt of her own. In one world, Pat then answers too.
test "a founder's own receipt tells them nothing of a later answer" with scenarios {
  two_worlds.run(
    with_server,
    worlds => {
      (ann, witness) = (sign_up("ann"), sign_up("witness"))
      link = invite(ann, create_test(ann), "pat").link
      cookie = send_form(link, "1", "2", "3").header("set-cookie")
      with_receipt = ann.with_header("cookie", cookie.cut(';').0)
      _ = worlds.secretly(owner: witness, outsiders: [with_receipt], () => {
        expect says_saved(send_form(link, "18", "25", "55"))
        witness.post("/tests", acme)
      })

      expect amounts_in(with_receipt.get(link)) == ["1.00", "2.00", "3.00"]
      _ = with_receipt.post(link, form_body("18", "25", "55"), :form)
    },
    except: ["POST /tests/:id/close"],
  )
}
