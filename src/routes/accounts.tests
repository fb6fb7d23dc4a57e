// Roles, logging out and leaving, through the real server.
import server/scenarios { anonymous, day, wait }
import ../college { member, publish_essay }
import ../main { with_server }

test "only an admin gives out roles" with scenarios {
  with_server(() => {
    id = anonymous().post("/join", "name=ann&password=ann+password", :form).text_at("id")
    expect college.set_role(college.log_in("ann"), id, "lecturer") == 403
    expect college.set_role(member("lee", "lecturer"), id, "support") == 403
    expect college.set_role(college.log_in("admin"), id, "dean") == 400
    expect college.set_role(college.log_in("admin"), id, "support") == 204
  })
}

test "an old session needs the password to delete the account" with scenarios {
  with_server(() => {
    ann = member("ann")
    wait(day)
    expect ann.delete("/me").status() == 403
    expect ann.call("DELETE", "/me", `{"password":"ann password"}`).status() == 204
  })
}

test "a token no longer works once its member has logged out" with scenarios {
  with_server(() => {
    ann = member("ann")
    expect ann.get("/editions").status() == 200
    expect ann.post("/logout", "").status() == 204
    expect ann.get("/editions").status() == 401
  })
}

test "an edition outlasts its lecturer's account, until an admin withdraws it" with scenarios {
  with_server(() => {
    (ann, lee, sue) = (member("ann"), member("lee", "lecturer"), member("sue", "support"))
    id = publish_essay(lee, sue)
    expect lee.delete("/me").status() == 204
    expect ann.get("/editions/{id}").status() == 200

    expect college.log_in("admin").delete("/assignments/{id}/approval").status() == 204
    expect ann.get("/editions/{id}").status() == 404
    expect sue.get("/assignments/{id}").status() == 200
  })
}
