"""Runs the built program, PROGRAM, on a terminal of its own, for the scripts beside this file."""
import codecs, fcntl, os, pty, re, select, struct, termios, time

# A cursor move or another control sequence, or else one character.
TOKEN = re.compile(r"\x1b\[([^@-~]*)([@-~])|([^\x1b])")

REPEATS_PER_SECOND = 30  # of a key that's held down


class Monitor:
    def __init__(self, *arguments, columns=100, rows=30, prepare=lambda: None):
        self.cells = [[" "] * columns for _ in range(rows)]
        self.row = self.column = 0
        self.pending = ""
        self.decoder = codecs.getincrementaldecoder("utf-8")()
        self.pid, self.terminal = pty.fork()
        if self.pid == 0:
            fcntl.ioctl(0, termios.TIOCSWINSZ, struct.pack("HHHH", rows, columns, 0, 0))
            program = os.environ["PROGRAM"]
            prepare()
            os.execve(program, [program, *arguments], {"TERM": "xterm-256color", "LANG": "C.UTF-8"})

    def screen(self):
        """Returns the text on the screen, with each run of spaces as one."""
        return "\n".join(" ".join("".join(row).split()) for row in self.cells)

    def press(self, keys):
        os.write(self.terminal, keys.encode())

    def wait_for(self, *texts, seconds=30):
        deadline = time.monotonic() + seconds
        while not all(text in self.screen() for text in texts):
            is_running = self.read()
            assert is_running and time.monotonic() < deadline, f"no {texts} in\n{self.screen()}"

    def timed(self, what, keys, *texts):
        """Presses the keys, and prints how long the texts take to show."""
        began = time.monotonic()
        self.press(keys)
        self.wait_for(*texts, seconds=60)
        print(f"{what}: {time.monotonic() - began:.2f}s")

    def hold_key(self, what, key, texts, seconds):
        """Repeats the key until each text has shown in turn, and prints how long that takes.

        Every folder has to stay readable meanwhile. Returns the number of presses.
        """
        began, presses = time.monotonic(), 0
        for text in texts:
            while text not in self.screen():
                held = time.monotonic() - began
                assert held < seconds and "CAN'T READ" not in self.screen(), f"no {text} in\n{self.screen()}"
                due = int(held * REPEATS_PER_SECOND) + 1
                self.press(key * (due - presses))
                presses = due
                self.read()
        print(f"{what}: {time.monotonic() - began:.2f}s")
        return presses

    def quit(self):
        self.press("q")
        deadline = time.monotonic() + 30
        while self.read():
            assert time.monotonic() < deadline, "it didn't quit"
        assert os.waitpid(self.pid, 0)[1] == 0, "it didn't end cleanly"

    def read(self):
        """Draws what the program has printed. Returns False once it has ended."""
        if not select.select([self.terminal], [], [], 0.1)[0]:
            return True
        try:
            output = os.read(self.terminal, 1 << 16)
        except OSError:  # how Linux reports that the other end has closed
            return False
        self.pending += self.decoder.decode(output)
        at = 0
        while token := TOKEN.match(self.pending, at):
            self.draw(*token.groups())
            at = token.end()
        self.pending = self.pending[at:]
        return bool(output)

    def draw(self, parameters, command, character):
        width = len(self.cells[0])
        if command == "H":
            self.row, self.column = (int(n) - 1 for n in (parameters or "1;1").split(";"))
        elif command == "K":
            start = 0 if parameters == "2" else self.column
            self.cells[self.row][start:] = " " * (width - start)
        elif character and character >= " " and self.column < width:
            self.cells[self.row][self.column] = character
            self.column += 1
