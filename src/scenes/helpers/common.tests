// Steps that any scene may take.
import server/scenarios { Reply, StoredRow, TestClient, kill, start, stored_rows }

pub fn with_key(client: TestClient, key: Str) -> TestClient {
  client.with_header("idempotency-key", key)
}

pub fn expect_refusal(reply: Reply, status: Int, code: Str) {
  expect reply.status() == status and reply.text_at("error") == code
}

pub fn crash_and_restart() {
  kill()
  start([])
}

pub fn rows_of_tests() -> List<StoredRow> {
  ["tests", "invitations", "answers", "deleted_tests"].flat_map(table => stored_rows(table))
}
