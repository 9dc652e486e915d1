// The stand-in server, as the command line starts it.
import server/scenarios { connect_to, start_command, wait, write }
import ./helpers/scene { Server, with_job }

with scenarios, Server = scene.new_diary()

test "the stand-in follows its rules, and says what it kept" {
  with_job("", () => {
    server = start_command("stand-in --listen 127.0.0.1:2526 --show a.example:end:hang_up")
    wait(1s)
    connect_to("client", 2526)
    replies = write(
      "client",
      """
        EHLO me\r
        MAIL FROM:<shop@shop.example>\r
        RCPT TO:<ann@a.example>\r
        DATA\r
        ..Hello\r
        .\r

        """,
      1s,
    )

    expect replies[0].body.ends_with("250 2.0.0 ok\r\n354 go on\r\n")
    expect server.stdout() == "kept ann@a.example\nhang_up ann@a.example at end\n  .Hello\n"
    server.signal(:kill)
  })
}
