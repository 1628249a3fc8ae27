import server/scenarios { anonymous, power_loss, start }
import ./scene { client, expect_refused, ids_in, new_file, with_server }

with scenarios

test "an upload is described in its reply" {
  with_server(() => {
    reply = client("ann").post("/files?name=a.txt&media_type=text/plain", "abc", :text)
    expect reply.status() == 201
    expect reply.text_at("name") == "a.txt" and reply.text_at("media_type") == "text/plain"
    expect reply.int_at("size") == 3 and reply.text_at("uploaded_by") == "ann"
    expect reply.text_at("sha256")
      == "ba7816bf8f01cfea414140de5dae2223b00361a396177a9cb410ff61f20015ad"
  })
}

test "only a user can upload, and the file needs a name" {
  with_server(() => {
    expect anonymous().post("/files?name=a", "abc", :text).status() == 401
    expect client("stranger").post("/files?name=a", "abc", :text).status() == 401
    expect client("billing").post("/files?name=a", "abc", :text).status() == 403
    expect client("olga").post("/files?name=a", "abc", :text).status() == 403
    expect client("ann").post("/files", "abc", :text).status() == 400
  })
}

test "a file comes back byte for byte after a power failure" {
  with_server(() => {
    bytes = List.filled_by(each(0, 70_000), i => u8(i % 256))
    id = client("ann").call_with_bytes("POST", "/files?name=scan.bin", bytes).text_at("id")
    power_loss()
    start([])
    reply = client("ann").get("/files/{id}/contents")
    expect reply.status() == 200 and reply.bytes() == bytes
    expect reply.header("content-disposition").contains("scan.bin")
  })
}

test "a new file is hidden from everyone but its uploader and the operators" {
  with_server(() => {
    id = new_file()
    for path in ["/files/{id}", "/files/{id}/contents"] {
      expect client("ann").get(path).status() == 200
      expect client("olga").get(path).status() == 200
      expect client("bo").get(path).status() == 404
      expect client("billing").get(path).status() == 404
      expect anonymous().get(path).status() == 401
    }

    expect client("bo").get("/files").int_at("items.size") == 0
  })
}

test "a user's files are listed in pages, oldest first" {
  with_server(() => {
    ids = [new_file(), new_file(), new_file()]
    first = client("ann").get("/files?limit=2")
    expect first.int_at("items.size") == 2 and first.text_at("items.0.id") == ids[0]
    second = client("ann").get("/files?limit=2&from={first.text_at("next")}")
    expect second.int_at("items.size") == 1 and second.text_at("items.0.id") == ids[2]
    expect second.json_at("next") == "null"
  })
}

test "whatever fails, an upload that's retried under its key is stored once" {
  with_server(() => {
    ann = client("ann").with_header("idempotency-key", "k")
    first = simulate(() => ann.post("/files?name=a", "abc", :text))
    id = ann.post("/files?name=a", "abc", :text).text_at("id")
    if first.end is :status(201) { expect first.text_at("id") == id }
    expect client("ann").get("/files").int_at("items.size") == 1
    expect client("ann").get("/files/{id}/contents").body == "abc"
  })
}

test "a list has 100 items unless it's given one limit, from 1 to 1,000" {
  with_server(() => {
    ids: List<Text> = List.filled_by(101, _ => new_file())
    first = client("ann").get("/files")
    expect ids_in(first) == ids[..100]
    second = client("ann").get("/files?from={first.text_at("next")}")
    expect ids_in(second) == ids[100..] and second.json_at("next") == "null"
    expect ids_in(client("ann").get("/files?limit=1000")) == ids
    for query in ["limit=0", "limit=1001", "limit=5&limit=6"] {
      expect_refused(client("ann").get("/files?{query}"), "limit")
    }
  })
}

test "a name and a media type have up to 255 bytes, and come only from the query" {
  with_server(() => {
    ann = client("ann").with_header("content-type", "application/pdf")
    (longest, too_long) = ("n".repeat(255), "n".repeat(256))
    stored = ann.call_with_bytes("POST", "/files?name={longest}", "abc")
    expect stored.text_at("name") == longest
    expect stored.text_at("media_type") == "application/octet-stream"

    expect_refused(ann.call_with_bytes("POST", "/files?name=", "abc"), "name")
    expect_refused(ann.call_with_bytes("POST", "/files?name={too_long}", "abc"), "name")
    expect_refused(
      ann.call_with_bytes("POST", "/files?name=a&media_type={too_long}", "abc"),
      "media_type",
    )

    expect ids_in(client("ann").get("/files")) == [stored.text_at("id")]
  })
}
