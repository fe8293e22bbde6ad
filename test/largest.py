#!/usr/bin/env python3
"""Runs the built server on real sockets and a real clock, at each of its limits.

Every function whose name begins with test_ is run, in order.
"""
import contextlib
import errno
import os
import random
import re
import signal
import socket
import struct
import subprocess
import time

SERVER = ("127.0.0.1", int(os.environ["PORT"]))
IMMEDIATELY = 1
EPOCH_NS = 2_208_988_800 * 10**9
SCHEDULE_BYTES = 16 << 20  # A cue counts for its size as a bundle.
MOST_HEADED_MESSAGES = 5449  # of the form "/a", in a packet whose heading has the longest name


def field(value):
    if isinstance(value, int):
        return struct.pack(">i", value)
    text = value.encode()
    return text + b"\0" * (4 - len(text) % 4)


def message(address, *arguments):
    """Each argument is a string or an integer."""
    type_tags = "," + "".join("i" if isinstance(each, int) else "s" for each in arguments)
    return b"".join(map(field, [address, type_tags, *arguments]))


def done(*arguments):
    return message("/dispatcher/done", *arguments)


def refused(*arguments):
    return message("/dispatcher/refused", *arguments)


def bundle(tag, elements):
    return b"#bundle\0" + struct.pack(">Q", tag) + b"".join(
        struct.pack(">I", len(element)) + element for element in elements)


def tag_in(seconds):
    return ((time.time_ns() + EPOCH_NS + int(seconds * 1e9)) << 32) // 10**9


def cues_that_fill_the_bytes(note, most_in_a_cue):
    """Returns each cue's messages. The last cue takes what the others leave of the schedule."""
    full_cues, room = divmod(SCHEDULE_BYTES, len(bundle(IMMEDIATELY, [note] * most_in_a_cue)))
    header_size, element_size = len(bundle(IMMEDIATELY, [])), 4 + len(note)
    return [[note] * most_in_a_cue] * full_cues + [[note] * ((room - header_size) // element_size)]


def client():
    sock = socket.socket(socket.AF_INET, socket.SOCK_DGRAM)
    sock.settimeout(30)
    sock.connect(SERVER)
    return sock


def ask(sock, verb, *arguments):
    sock.send(message("/dispatcher/" + verb, *arguments))
    return sock.recv(65536)


def send_headed(console, verb, name, tag, elements):
    console.send(bundle(tag, [message("/dispatcher/" + verb, name), *elements]))
    return console.recv(65536)


def display(*addresses):
    sock = client()
    assert ask(sock, "register", *addresses) == done("register")
    return sock


def send(console, packet):
    """Returns once the server has handled the packet, so that its buffer never overflows."""
    console.send(packet)
    assert ask(console, "unregister") == done("unregister")


def logged(text):
    with open("server.log") as log:
        return log.read().count(text)


@contextlib.contextmanager
def running_server():
    with open("server.log", "w") as log:
        command = [os.environ["PROGRAM"], "--listen", "%s:%d" % SERVER]
        process = subprocess.Popen(command, stdout=subprocess.PIPE, stderr=log)
    try:
        assert process.stdout.readline().startswith(b"listening on")
        yield process
        process.terminate()
        assert process.wait(10) == 0
    finally:
        process.kill()


@contextlib.contextmanager
def server():
    with running_server():
        yield client()


@contextlib.contextmanager
def paused(process):
    """The server reads nothing meanwhile, as if the console were infinitely fast."""
    process.send_signal(signal.SIGSTOP)
    os.waitpid(process.pid, os.WUNTRACED)
    yield
    process.send_signal(signal.SIGCONT)


def lost():
    with open("server.log") as log:
        return sum(map(int, re.findall(r"lost (\d+) datagrams", log.read())))


def test_cues_are_on_time():
    with server() as console:
        stand = display("/page")
        tags = [tag_in(1 + i * 0.0103) for i in range(100)]
        for tag in reversed(tags):
            send(console, bundle(tag, [message("/page")]))
        ms_late = []
        for tag in tags:
            assert stand.recv(65536) == bundle(tag, [message("/page")])
            ms_late.append((tag_in(0) - tag) / 2**32 * 1000)
    ms_late.sort()
    print("ms late: least %.2f, median %.2f, most %.2f" % (ms_late[0], ms_late[50], ms_late[-1]))
    assert ms_late[0] >= 0 and ms_late[50] < 50


def test_every_display_gets_the_largest_packets():
    with server() as console:
        stands = [
            display("/page", *[("/%d-%d" % (n, i)).ljust(120, "a") for i in range(15)])
            for n in range(256)
        ]
        assert ask(client(), "register", "/page") == refused("too_many_displays")

        longest = message("/page", "x" * 65471)
        for name, messages, wanted in [
            ("the longest message", [longest], [longest]),
            ("the most messages", [message("/page")] * 4093, [message("/page")] * 4093),
            ("the most patterns", [message("/*b")] * 5456 + [message("/*e")], [message("/*e")]),
            ("the longest pattern", [message("/" + "*" * 65400 + "b"), message("/page")],
             [message("/page")]),
        ]:
            start = time.monotonic()
            send(console, bundle(IMMEDIATELY, messages))
            print("%s, to 256 displays: %.3f s" % (name, time.monotonic() - start))
            for stand in stands:
                assert stand.recv(65536) == bundle(IMMEDIATELY, wanted)

        send(console, message("/page", "x" * 65472))
    assert logged("wouldn't fit in a datagram") == 1


def test_a_server_that_is_behind_reads_the_largest_cue():
    with server() as console:
        others = [display("/beat") for _ in range(255)]
        stand = display("/violin/page")
        start = tag_in(1)
        # A cue falls due every 0.1 ms, and takes several times as long to send to 255 stands.
        beats = [bundle(start + (i << 32) // 10_000, [message("/beat")]) for i in range(2000)]
        for half in beats[:1000], beats[1000:]:
            send(console, bundle(IMMEDIATELY, half))
        assert others[0].recv(65536) == beats[0]
        largest = bundle(IMMEDIATELY, [message("/violin/page", "x" * 65463)])
        assert len(largest) == 65_504
        send(console, largest)
        send(console, message("/violin/page"))
        assert stand.recv(65536) == largest
        assert stand.recv(65536) == bundle(IMMEDIATELY, [message("/violin/page")])
        assert logged("refused") == logged("/violin/page") == lost() == 0


def test_a_full_schedule_refuses_only_what_would_wait():
    page = message("/page")
    most_cues = [[bundle(tag_in(3600 - n - i / 1000), [page]) for i in range(1000)]
                 for n in range(10)]
    most_bytes = cues_that_fill_the_bytes(message("/a"), 5457)  # A packet has room for no more.
    for packets, count in [(most_cues, 10_000), (most_bytes, 257)]:
        with server() as console:
            stand = display("/page")
            for elements in packets:
                send(console, bundle(tag_in(1800), elements))
            send(console, bundle(IMMEDIATELY, [message("/page", "no"), bundle(tag_in(60), [page])]))
            send(console, bundle(tag_in(25 * 3600), [page]))
            send(console, page)
            assert stand.recv(65536) == bundle(IMMEDIATELY, [page])
        assert logged("too many cues are waiting") == logged("more than 24 hours ahead") == 1
        assert logged("cues still waiting: %d\n" % count) == 1


def test_a_wrong_date_does_not_fill_the_schedule():
    page = message("/page")
    year = 365 * 24 * 3600
    with server() as console:
        stand = display("/page")
        # A packet has room for 1,819 of these.
        cues = [bundle(tag_in(year + i), [page]) for i in range(10_000)]
        for start in range(0, len(cues), 1819):
            send(console, bundle(IMMEDIATELY, cues[start:start + 1819]))
        correct = bundle(tag_in(0.5), [page])
        send(console, correct)
        assert logged("too many cues are waiting") == 0
        assert stand.recv(65536) == correct
    assert logged("more than 24 hours ahead") == 6
    assert logged("cues still waiting: 0\n") == 1


def test_a_full_schedule_is_withdrawn_or_replaced():
    name, note = "n" * 64, message("/a")
    # With its heading, a packet has room for 2,043 cues.
    cues = [bundle(tag_in(3600 + i), [note]) for i in range(2043)]
    most_cues = [(cues, 2043)] * 4 + [(cues[:1828], 1828)]
    most_bytes = [(cue, 1) for cue in cues_that_fill_the_bytes(note, MOST_HEADED_MESSAGES)]
    for packets in most_cues, most_bytes:
        total = sum(count for _, count in packets)
        with server() as console:
            tag = tag_in(1800)
            # Each round fills the room that the one before it has freed.
            for take_back, reply in [
                (lambda: ask(console, "withdraw", name), done("withdraw", total)),
                (lambda: ask(console, "withdraw"), done("withdraw", total)),
                (lambda: send_headed(console, "replace", name, tag, cues),
                 done("replace", name, len(cues), total)),
            ]:
                for elements, count in packets:
                    accepted = done("passage", name, count, 0)
                    assert send_headed(console, "passage", name, tag, elements) == accepted
                refusal = send_headed(console, "replace", "B", tag, [note])
                assert refusal == refused("schedule_full", "B")
                start = time.monotonic()
                assert take_back() == reply
                print("taking back %d cues: %.3f s" % (total, time.monotonic() - start))
        assert logged("withdrew %d cues" % total) == 3
        assert logged("cues still waiting: %d\n" % len(cues)) == 1


def test_a_full_schedule_is_delayed():
    name, other, note = "n" * 64, "n" * 63 + "o", message("/a")
    cues = [bundle(tag_in(3600 + i), [note]) for i in range(2000)]
    most_cues = [(name, cues, 2000)] * 5
    interleaved = [(name, cues[:1000], 1000), (other, cues[:1000], 1000)] * 5
    most_bytes = [(name, cue, 1) for cue in cues_that_fill_the_bytes(note, MOST_HEADED_MESSAGES)]
    for packets in most_cues, interleaved, most_bytes:
        total = sum(count for _, _, count in packets)
        moved = sum(count for passage, _, count in packets if passage == name)
        with server() as console:
            tag = tag_in(1800)
            for passage, elements, count in packets:
                accepted = done("passage", passage, count, 0)
                assert send_headed(console, "passage", passage, tag, elements) == accepted
            start = time.monotonic()
            for _ in range(100):
                assert ask(console, "delay", name, 1500) == done("delay", name, moved)
            each = (time.monotonic() - start) * 10
            print("delaying %d cues of %d: %.2f ms" % (moved, total, each))
            assert ask(console, "delay", name, 2**31 - 1) == refused("too_far_ahead")
            refusal = send_headed(console, "passage", "B", tag, [note])
            assert refusal == refused("schedule_full", "B")
        assert logged("delayed %d cues" % moved) == logged("delayed") == 100
        assert logged("cues still waiting: %d\n" % total) == 1


def test_a_delayed_cue_is_on_time():
    page = message("/page")
    with server() as console:
        stand = display("/page")
        tag = tag_in(2)
        assert send_headed(console, "passage", "A", tag, [page]) == done("passage", "A", 1, 0)
        assert ask(console, "delay", "A", 500) == done("delay", "A", 1)
        assert stand.recv(65536) == bundle(tag + 2**31, [page])
        assert tag_in(0) >= tag + 2**31
    assert logged("cues still waiting: 0\n") == 1


def test_a_burst_that_fits_the_buffer_all_arrives():
    # The stand asks for the same buffer as the server. Linux reports twice what it allows, so this
    # is 8,192 cues if net.core.rmem_max is 4 MiB, and 416 if it's 212,992.
    stand = client()
    stand.setsockopt(socket.SOL_SOCKET, socket.SO_RCVBUF, 4 << 20)
    count = stand.getsockopt(socket.SOL_SOCKET, socket.SO_RCVBUF) // 1024
    for seconds_ahead in [-1, 1]:
        with running_server() as process:
            assert ask(stand, "register", "/page") == done("register")
            tag = tag_in(seconds_ahead)
            burst = [bundle(tag, [message("/page", str(i))]) for i in range(count)]
            console = client()
            with paused(process):
                for packet in burst:
                    console.send(packet)
            assert [stand.recv(65536) for _ in burst] == burst
        assert lost() == 0
    print("a burst of %d: none lost" % count)


def test_the_log_counts_what_a_burst_loses():
    # Each cue that's read is logged, since no display wants it.
    sent = 30_000
    with running_server() as process:
        console = client()
        with paused(process):
            for _ in range(sent):
                console.send(message("/page"))
        deadline = time.monotonic() + 30
        while logged("begins with /page") + lost() < sent:
            assert time.monotonic() < deadline
            time.sleep(0.05)
    print("a burst of %d: %d lost" % (sent, lost()))
    assert lost() > 0 and logged("begins with /page") + lost() == sent


def test_damaged_packets_do_no_harm():
    rng = random.Random(1)
    sample = bundle(5, [message("/{a,b}[c-e]*", "x"), bundle(6, [message("/page", "1", "2")])])
    deepest = message("/a")
    while len(deepest) + 20 <= 65507:
        deepest = bundle(IMMEDIATELY, [deepest])
    with server() as console:
        stand = display("/ac", "/last")
        send(console, b"")
        send(console, deepest)
        for _ in range(5000):
            damaged = bytearray(sample)
            for _ in range(rng.randint(1, 3)):
                damaged[rng.randrange(len(damaged))] = rng.choice(b"\0\xff\x04/*[]{},bs#")
            send(console, damaged)
        stand = display("/last")
        send(console, message("/last"))
        assert stand.recv(65536) == bundle(IMMEDIATELY, [message("/last")])
    assert logged("nested too deeply") == 1


def test_every_display_echoes_the_largest_cue():
    with server() as console:
        stands = [display("/page") for _ in range(256)]
        largest = bundle(IMMEDIATELY, [message("/page", "x" * 65471)])
        send(console, largest)
        for stand in stands:
            assert stand.recv(65536) == largest
            stand.send(largest)
            # A repeat would come before this reply.
            assert ask(stand, "unregister", "x" * 65475) == refused("bad_arguments")
        send(console, message("/page"))
        for stand in stands:
            assert stand.recv(65536) == bundle(IMMEDIATELY, [message("/page")])
    assert logged("registered display") == logged("refused to unregister") == 256


def test_the_most_overdue_cues_get_one_line():
    with server() as console:
        display("/page")
        cues = [bundle(tag_in(i - 3600), [message("/a")]) for i in range(2046)]
        send(console, bundle(IMMEDIATELY, cues))
    assert logged("begins with /a") == len(cues) and logged("overdue") == 1


def test_no_other_program_can_share_the_port():
    reuse_port, reuse_address = socket.SO_REUSEPORT, socket.SO_REUSEADDR
    # The second server starts as soon as the first has stopped.
    for _ in range(2):
        with running_server():
            for options in [reuse_port], [reuse_address], [reuse_port, reuse_address], []:
                with socket.socket(socket.AF_INET, socket.SOCK_DGRAM) as other:
                    for option in options:
                        other.setsockopt(socket.SOL_SOCKET, option, 1)
                    try:
                        other.bind(SERVER)
                    except OSError as error:
                        assert error.errno == errno.EADDRINUSE
                    else:
                        raise AssertionError("bound the server's port with options %s" % options)
            stand = display("/page")
            for number in range(1, 41):
                page = message("/page", str(number))
                with client() as console:
                    console.send(page)
                assert stand.recv(65536) == bundle(IMMEDIATELY, [page])


def test_a_server_that_cannot_start_gives_its_exit_code():
    def start(*options):
        return subprocess.run([os.environ["PROGRAM"], *options], capture_output=True, timeout=30)

    with server() as console:
        stand = display("/violin/page")
        for options in [], ["--listen", "nonsense"]:
            ended = start(*options)
            assert ended.returncode == 2 and b"--listen" in ended.stderr
        ended = start("--listen", "%s:%d" % SERVER)
        assert ended.returncode == 1 and b"listening" not in ended.stdout + ended.stderr
        page = message("/violin/page", 1)
        send(console, page)
        assert stand.recv(65536) == bundle(IMMEDIATELY, [page])
        # A repeat would come before this reply.
        assert ask(stand, "unregister") == done("unregister")


if __name__ == "__main__":
    for test in [value for name, value in globals().items() if name.startswith("test_")]:
        print(test.__name__, flush=True)
        test()
