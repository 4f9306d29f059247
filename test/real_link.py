#!/usr/bin/env python3
"""Runs the built programs on real sockets. The datagrams here are written from PROTOCOL.md alone."""
import contextlib, glob, hmac, itertools, os, random, re, select, shutil, socket, struct
import subprocess, tarfile, tempfile, time

PORT = int(os.environ["PORT"])
BIN = os.environ["BIN"]
SENDERS = ["mum", "dad", "met", "sis"]
MAX_BUDGET = 2**32 - 1

# A development build follows an error with a line like this for each call that it passed through.
TRACE_LINE = re.compile(r"  \S+ \(\S+\.stet:\d+\)")


def key_of(name):
    return f"the-secret-key-of-{name}"


ENV = {
    **os.environ,
    "CABIN_KEY": key_of("cabin"),
    "SENDER_KEYS": ",".join(f"{name}:{key_of(name)}" for name in SENDERS),
    "SENDER_KEY": key_of("mum"),
}


@contextlib.contextmanager
def server(data, host="127.0.0.1", first_options=()):
    """Runs the server, and gives the two lines that it prints."""
    command = [os.environ["PROGRAM"], *first_options, "--listen", f"{host}:{PORT}", "--data", data]
    process = subprocess.Popen(command, env=ENV, stdout=subprocess.PIPE)
    try:
        lines = [process.stdout.readline().decode().rstrip() for _ in range(2)]
        assert lines[0].startswith("last session ") and lines[1].startswith("listening")
        yield lines
        process.terminate()
        assert process.wait(20) == 0
    finally:
        process.kill()


def connect(host="127.0.0.1", family=socket.AF_INET):
    link = socket.socket(family, socket.SOCK_DGRAM)
    link.connect((host, PORT))
    link.settimeout(20)
    return link


def seal(name, body):
    return body + hmac.digest(key_of(name).encode(), body, "sha256")[:8]


class Refused(Exception):
    """Its argument is the outcome's code."""


def store(link, sender, importance, full, short=b""):
    """Sends a post, and returns its message's id."""
    now = time.time_ns() // 1_000_000
    fields = struct.pack(">qqBBH", now, now + 3_600_000, importance, 0, len(short))
    link.send(seal(sender, bytes([1, len(sender)]) + sender.encode() + fields + short + full))
    outcome = link.recv(100)
    if outcome[1] != 0:
        raise Refused(outcome[1])
    return struct.unpack(">2xQ8x", outcome)[0]


def poll(link, session, budget, minimum=1):
    """Returns the burst that answers a session's first poll."""
    start = bytes([10, minimum]) if minimum > 1 else b""
    link.send(seal("cabin", start + struct.pack(">BIHIH", 3, session, 0, budget, 0)))
    burst = [link.recv(1000)]
    size = burst[0][3] if burst[0][0] == 4 else 1
    return burst + [link.recv(1000) for _ in range(size - 1)]


def call_through_relay(options, loses_poll=lambda: False, loses_reply=lambda: False):
    """Runs the cabin, and returns its bill, its exit code and its lines of output and errors."""
    near, far, billed = socket.socket(socket.AF_INET, socket.SOCK_DGRAM), connect(), 0
    near.bind(("127.0.0.1", 0))
    command = [f"{BIN}/cabin", "--server", f"127.0.0.1:{near.getsockname()[1]}", *options.split()]
    output = tempfile.TemporaryFile("w+", dir=".")
    cabin = subprocess.Popen(command, env=ENV, stdout=output, stderr=output)
    while cabin.poll() is None:
        for ready in select.select([near, far], [], [], 0.05)[0]:
            if ready is near:
                datagram, address = near.recvfrom(65536)
                if not loses_poll():
                    far.send(datagram)
            else:
                datagram = far.recv(65536)
                billed += 20 + 8 + len(datagram)
                if not loses_reply():
                    near.sendto(datagram, address)
    output.seek(0)
    return billed, cabin.returncode, output.read().splitlines()


def call_over_bad_link(budget, chance):
    """Drops a fifth of the datagrams, and returns the bill."""
    loses = lambda: chance.random() <= 0.2
    return call_through_relay(f"--inbox inbox --budget {budget} --wait 200ms", loses, loses)[0]


def test_the_server_takes_the_last_of_a_repeated_option():
    with server("twice", first_options=["--listen", f"127.0.0.1:{PORT + 1}"]) as lines:
        assert lines == ["last session 0", f"listening on 127.0.0.1:{PORT}"]
        store(connect(), "mum", 10, b"hello")


def test_only_the_servers_user_can_read_its_data():
    with server("private"):
        store(connect(), "mum", 10, b"hello")
    assert all(os.stat(path).st_mode & 0o077 == 0 for path in ["private", *glob.glob("private/*")])


def test_all_mail_crosses_a_bad_link_within_each_budget():
    chance = random.Random(1)
    letters = [chance.randbytes(size) for size in [1, 40, 508, 509, 1500, 3000, 16_000]]
    with server("bad-link"):
        for letter in letters:
            options = f"--server 127.0.0.1:{PORT} --from mum --keep 1h --short news"
            subprocess.run([f"{BIN}/leave", *options.split()], env=ENV, input=letter, check=True)
        for budget in [300, 1_000, 3_000, 19_000] + [50_000] * 10:
            assert call_over_bad_link(budget, chance) <= budget
            received = [open(name, "rb").read() for name in sorted(glob.glob("inbox/*.full"))]
            if len(received) == len(letters):
                break
        assert received == letters


def unpack_old_folders(name):
    shutil.rmtree("old", ignore_errors=True)
    with tarfile.open(f"{os.path.dirname(__file__)}/data/{name}.tar.gz") as archive:
        archive.extractall("old")


def test_folders_from_when_ids_had_four_bytes_still_open():
    """The programs of that time wrote these, in a call that was cut once it had saved the short
    letter, without confirming it, and held two of the long one's six parts."""
    just_the_missing_parts = 1_980 + 4 * 51 + 42
    for budget in [10_000, just_the_missing_parts]:
        unpack_old_folders("four_byte_ids")
        with server("old/data"):
            options = f"--server 127.0.0.1:{PORT} --inbox old/inbox --budget {budget}"
            printed = subprocess.check_output([f"{BIN}/cabin", *options.split()], env=ENV)
        assert printed == b"1799302002-mum.full\n0 messages still waiting\n"
        assert {name: open(name, "rb").read() for name in glob.glob("old/inbox/*")} == {
            "old/inbox/1799302001-mum.full": b"Ring the doctor",
            "old/inbox/1799302002-mum.full": b"".join(b"%5d\n" % i for i in range(500)),
        }


def test_folders_from_when_records_had_no_checksum_still_open():
    """The programs of that time wrote these, in a call that held one of a letter's two parts."""
    unpack_old_folders("no_checksum")
    id = 1799317081317081600
    with server("old/data"):
        _, code, lines = call_through_relay("--inbox old/inbox --budget 500 --list 1")
        assert code == 0 and lines[0].startswith(f"{id} mum importance=10 needs=603 ")
        billed, code, lines = call_through_relay(f"--inbox old/inbox --budget 603 --get {id}")
        assert (billed, code, lines) == (603, 0, [f"{id}-mum.full", "0 messages still waiting"])
    assert open(f"old/inbox/{id}-mum.full", "rb").read() == b"Take 10 mg a day. " + b"x" * 1_000


def test_a_short_version_has_its_senders_bytes():
    every_byte = bytes(range(1, 256))
    texts = ["Gale, -5°C", "\U0010FEB0", "\uFFFD"]
    shorts = [b"Gale, -5\xb0C", b"Gale, -5\xc2", every_byte] + [text.encode() for text in texts]
    with server("bytes"):
        command = f"{BIN}/leave --server 127.0.0.1:{PORT} --from mum --keep 1h --short".split()
        leave = lambda short: subprocess.check_output([*command, short], env=ENV, input=b"L" * 900)
        for short in shorts:
            id = int(leave(short).split()[-1])
            assert call_through_relay("--inbox shorts --budget 400")[1] == 0
            assert open(f"shorts/{id}-mum.short", "rb").read() == short
        assert leave(b"\xb0" * 16_000).startswith(b"stored as ")


def has_ipv6():
    try:
        socket.socket(socket.AF_INET6, socket.SOCK_DGRAM).bind(("::1", 0))
    except OSError:
        print("this machine has no IPv6")
        return False
    return True


def test_ipv6_headers_are_counted():
    if not has_ipv6():
        return
    with server("ipv6", "[::1]"):
        link = connect("::1", socket.AF_INET6)
        store(link, "mum", 10, b"hello")
        needed = (71 + len("mum\nhello")) + 62
        assert [reply[0] for reply in poll(link, 1, needed - 1)] == [5]
        assert [reply[0] for reply in poll(link, 2, needed)] == [4]


def test_the_cabin_pays_for_a_named_message_and_a_gone_at_ipv6_prices():
    if not has_ipv6():
        return

    def call(budget, options):
        command = f"{BIN}/cabin --server [::1]:{PORT} --inbox six --budget {budget} {options}"
        return subprocess.check_output(command.split(), env=ENV, text=True).splitlines()

    with server("ipv6-named", "[::1]"):
        id = store(connect("::1", socket.AF_INET6), "mum", 10, b"hello")
        get, empty = f"--get {id}", "0 messages still waiting"
        assert call(500, "--list 1")[0].startswith(f"{id} mum importance=10 needs=142 ")
        assert call(141, get) == ["highest importance waiting: 10", "1 message still waiting"]
        assert glob.glob("six/*") == []
        assert call(142, get) == [f"{id}-mum.full", empty]
        assert open(f"six/{id}-mum.full", "rb").read() == b"hello"
        assert call(128, get) == [empty]
        assert call(129, get) == [f"{id}: gone", empty]


def test_a_list_of_a_full_mailbox():
    with server("list"):
        link, chance, order = connect(), random.Random(2), []
        for i in range(1000):
            sender, importance = SENDERS[i % 4], chance.randint(1, 100)
            order.append((-importance, store(link, sender, importance, b"%4d" % i), sender))
        expected = [f"{id} {name} importance={-rank} needs=101" for rank, id, name in sorted(order)]
        closing = ["highest importance waiting: 100", "1,000 messages still waiting"]

        billed, code, lines = call_through_relay("--inbox listed --list 1000 --budget 500")
        assert billed <= 500 and code == 0
        assert [line.split(" expires=")[0] for line in lines] == expected[:18] + closing

        every_third = itertools.cycle([False, False, True]).__next__
        options = "--inbox listed --list 1000 --budget 200000 --wait 300ms"
        billed, code, lines = call_through_relay(options, loses_reply=every_third)
        assert billed <= 200_000 and code == 0
        assert [line.split(" expires=")[0] for line in lines] == expected + closing
        assert glob.glob("listed/*") == []


def test_a_minimum_with_a_full_mailbox():
    with server("minimum"):
        link = connect()
        ids = [store(link, SENDERS[i % 4], 1 + i % 100, b"%4d" % i) for i in range(1000)]
        important = [str(id) for top in [99, 98] for id in ids[top::100]]
        options = "--inbox important --budget 100000 --min-importance 99"

        billed, code, lines = call_through_relay(f"{options} --list 1000")
        assert billed == 39 + 20 * 23 + 42 and code == 0
        assert [line.split()[0] for line in lines[:-2]] == important
        assert lines[-2:] == ["highest importance waiting: 100", "1,000 messages still waiting"]

        billed, code, lines = call_through_relay(options)
        assert billed == 20 * 59 + 42 and code == 0
        assert [line.split("-")[0] for line in lines[:-2]] == important
        assert lines[-2:] == ["highest importance waiting: 98", "980 messages still waiting"]


def test_a_cut_call_says_what_it_holds_before_its_error():
    with server("cut"):
        id = store(connect(), "mum", 10, b"x" * 5_000)
        replies = itertools.count()
        options = f"--inbox held --get {id} --budget 50000 --wait 500ms"
        _, code, lines = call_through_relay(options, loses_reply=lambda: next(replies) >= 3)
        progress, error, *trace = lines
        assert code == 1 and all(TRACE_LINE.fullmatch(line) for line in trace), lines
        assert progress == f"{id}: 3 of 10 parts" and error.startswith("error: no answer")


@contextlib.contextmanager
def largest_mailbox():
    """Runs a server that's full of the largest messages, and gives their ids."""
    with tempfile.TemporaryDirectory(dir=".") as folder, server(f"{folder}/data"):
        link, short = connect(), b"s" * 15_999
        yield [store(link, SENDERS[i % 4], 100, b"%16000d" % i, short) for i in range(1000)]


@contextlib.contextmanager
def timed(what):
    began = time.monotonic()
    yield
    print(f"{what} took {time.monotonic() - began:.2f} s")


def test_the_largest_mailbox_refuses_one_more():
    with largest_mailbox():
        try:
            store(connect(), "mum", 100, b"one more")
        except Refused as refusal:
            assert refusal.args == (2,)
        else:
            assert False, "it was stored"


def test_the_largest_mailbox_answers_any_budget():
    with largest_mailbox():
        link = connect()
        polls = [(20_000, 1), (1_000_000, 1), (MAX_BUDGET, 1), (MAX_BUDGET, 100)]
        for session, (budget, minimum) in enumerate(polls, 1):
            with timed(f"a poll with a budget of {budget} and a minimum of {minimum}"):
                assert len(poll(link, session, budget, minimum)) == 8


def test_the_largest_mailbox_is_listed():
    with largest_mailbox() as ids, timed("a list of 1,000"):
        _, code, lines = call_through_relay(f"--inbox largest --budget {MAX_BUDGET} --list 1000")
        assert code == 0 and [int(line.split()[0]) for line in lines[:-2]] == ids


def test_ten_named_messages_come_from_the_largest_mailbox():
    with largest_mailbox() as ids:
        named = [str(id) for id in reversed(ids[-10:])]
        budget = 10 * (len("mum\n") + 16_000 + 32 * 51) + 42
        options = f"--inbox named --budget {budget} --get {','.join(named)}"
        billed, code, lines = call_through_relay(options)
        assert billed == budget and code == 0
        assert [line.split("-")[0] for line in lines[:-2]] == named


for name, test in list(globals().items()):
    if name.startswith("test_"):
        with timed(name):
            test()
