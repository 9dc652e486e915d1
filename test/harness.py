"""What the scripts share: the built program, a job in the folder "job", and a stand-in server."""
import contextlib, json, os, pathlib, shutil, subprocess, time

program, address = os.environ["PROGRAM"], f"127.0.0.1:{os.environ['PORT']}"
job = pathlib.Path("job")
journal, opt_outs = job / "out" / "journal", job / "opt-out.txt"
server_log = pathlib.Path("server.out")


def new_job(notice="Subject: Terms\n\nThey change.\n", **settings):
    """Starts afresh, with no opt-outs and as yet no list."""
    shutil.rmtree(job, ignore_errors=True)
    job.mkdir()
    opt_outs.write_text("")
    (job / "notice.txt").write_text(notice, "utf-8")
    write_settings(**settings)


def write_settings(**settings):
    usual = {"from": "shop@shop.example", "deadline": "2099-01-01T00:00:00Z", "server": address}
    (job / "job.json").write_text(json.dumps(usual | settings))


def write_list(heading, rows):
    (job / "recipients.csv").write_text("\n".join([heading, *rows]), "utf-8")


def run(command, *arguments, timeout=600):
    """Runs a command on the job, which has to succeed, and returns what it printed."""
    return subprocess.run([program, command, job, *arguments], stdout=subprocess.PIPE,
                          encoding="utf-8", timeout=timeout, check=True).stdout


def journal_size():
    return journal.stat().st_size if journal.exists() else 0


@contextlib.contextmanager
def stand_in(*arguments):
    """Runs the job's server, which prints to `server_log`."""
    with open(server_log, "w") as log:
        server = subprocess.Popen([program, "stand-in", "--listen", address, *arguments],
                                  stdout=log, stderr=subprocess.PIPE)
    try:
        assert b"listening" in server.stderr.readline()
        yield
        time.sleep(0.5)  # The server prints once it's idle.
    finally:
        server.terminate()
        server.wait()


def kept():
    """The recipient of each message that the stand-in kept."""
    return [line.split()[1] for line in open(server_log) if line.startswith("kept ")]
