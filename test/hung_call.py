"""Holds up one of the monitor's calls on a real folder for good, and lets all the others through.

It filters the monitor's own system calls by seccomp, which a simulated disk can't stand in for.
"""
import array, ctypes, errno, fcntl, os, platform, socket, struct, threading, time
from pathlib import Path
from monitor import Monitor

# Linux's numbers on x86-64. Each of these takes a descriptor, and some take a path after it.
CALLS = {3: "close", 5: "look up", 217: "list", 257: "open", 262: "look up", 332: "look up", 437: "open"}
SECCOMP, SET_FILTER, NEW_LISTENER, NO_NEW_PRIVILEGES, WORKING_FOLDER = 317, 1, 8, 38, -100
LOAD, JUMP_IF_EQUAL, RETURN, ALLOW, NOTIFY = 0x20, 0x15, 0x06, 0x7FFF0000, 0x7FC00000
RECEIVE, SEND, CONTINUE = 0xC0502100, 0xC0182101, 1

libc = ctypes.CDLL(None)


def install_filter():
    """Has this process's calls wait for an answer. Returns the descriptor that gets them, or -1."""
    jumps = [(JUMP_IF_EQUAL, len(CALLS) - at, 0, number) for at, number in enumerate(CALLS)]
    steps = [(LOAD, 0, 0, 0), *jumps, (RETURN, 0, 0, ALLOW), (RETURN, 0, 0, NOTIFY)]
    code = array.array("B", b"".join(struct.pack("HBBI", *step) for step in steps))
    libc.prctl(NO_NEW_PRIVILEGES, 1, 0, 0, 0)
    return libc.syscall(SECCOMP, SET_FILTER, NEW_LISTENER, struct.pack("HP", len(steps), code.buffer_info()[0]))


def skip_unless_supported():
    if (platform.system(), platform.machine()) == ("Linux", "x86_64"):
        child = os.fork()
        if child == 0:
            os._exit(install_filter() < 0)
        if os.waitpid(child, 0)[1] == 0:
            return
    Path(os.environ["SKIP_FILE"]).write_text("It needs seccomp's notifications, on x86-64 Linux.")
    raise SystemExit


def is_on_inbox(thread, descriptor, path_address):
    try:
        if descriptor != WORKING_FOLDER:
            return os.readlink(f"/proc/{thread}/fd/{descriptor}").endswith("/inbox")
        with open(f"/proc/{thread}/mem", "rb", buffering=0) as memory:
            return os.pread(memory.fileno(), 5, path_address) == b"inbox"
    except OSError:  # The monitor has ended.
        return False


class HungCall:
    """Runs a monitor, and holds up its call on inbox of this number, counting from 0.

    With `after_failure`, the call before that one fails.
    """

    def __init__(self, number, after_failure, *arguments):
        ours, its = socket.socketpair()
        self.monitor = Monitor(*arguments, prepare=lambda: socket.send_fds(its, [b"."], [install_filter()]))
        self.listener = socket.recv_fds(ours, 1, 1)[1][0]
        self.has_hung = threading.Event()
        threading.Thread(target=self.answer_calls, args=[number, after_failure], daemon=True).start()

    def answer_calls(self, calls_to_go, after_failure):
        while True:
            notice = bytearray(80)
            try:
                fcntl.ioctl(self.listener, RECEIVE, notice)
                key, thread, call, descriptor, path_address = struct.unpack_from("=QI4xi12xi4xQ", notice)
                error, flags = 0, CONTINUE
                if not self.has_hung.is_set() and is_on_inbox(thread, descriptor, path_address):
                    if calls_to_go == 0:
                        self.kind, self.hung_at = CALLS[call], time.monotonic()
                        self.has_hung.set()
                        continue
                    calls_to_go -= 1
                    if calls_to_go == 0 and after_failure:
                        error, flags = -errno.EIO, 0
                fcntl.ioctl(self.listener, SEND, struct.pack("QqiI", key, 0, error, flags))
            except FileNotFoundError:  # The call was interrupted, or the monitor has ended.
                time.sleep(0.01)
