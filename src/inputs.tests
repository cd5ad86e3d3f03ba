// Requests that have something which their route doesn't take.
import server/scenarios
import ./scene { scheduler, with_trade }

with scenarios

test "a no isn't taken for a consent, an approval or a cancellation" {
  with_trade((ann, bo, cy) => {
    published = ann.get("/lessons")
    for body in [`{"consent": false}`, "[]", "no"] {
      expect bo.put("/proposals/1/consent", body).status() == 400
      expect cy.put("/proposals/1/consent", body).status() == 404
    }

    expect ann.get("/proposals/1").json_at("consented") == "[]"
    expect ann.put("/proposals/1/consent", "").status() == 200
    expect bo.put("/proposals/1/consent", `{}`).status() == 200

    expect scheduler().post("/proposals/1/approve", `{"approve": false}`).status() == 400
    expect scheduler().call("DELETE", "/lessons/1", `{"version": 1}`).status() == 400
    expect ann.get("/lessons").body == published.body
    expect scheduler().post("/proposals/1/approve", "").status() == 200
  })
}
