import server/scenarios { anonymous }
import ./scene { client, with_server }

with scenarios

test "an upload is described in its reply" {
  with_server(() => {
    reply = client("ann").post("/files?name=a.txt&media_type=text/plain", "abc", :text)
    expect reply.status() == 201
    expect reply.text_at("name") == "a.txt" and reply.text_at("media_type") == "text/plain"
    expect reply.int_at("size") == 3 and reply.text_at("uploaded_by") == "ann"
    expect reply.text_at("sha256")
      == "ba7816bf8f01cfea414140de5dae2223b00361a396177a9cb410ff61f20015ad"
  })
}

test "only a user can upload, and the file needs a name" {
  with_server(() => {
    expect anonymous().post("/files?name=a", "abc", :text).status() == 401
    expect client("stranger").post("/files?name=a", "abc", :text).status() == 401
    expect client("billing").post("/files?name=a", "abc", :text).status() == 403
    expect client("olga").post("/files?name=a", "abc", :text).status() == 403
    expect client("ann").post("/files", "abc", :text).status() == 400
  })
}
