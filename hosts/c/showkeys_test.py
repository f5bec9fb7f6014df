"""Runs showkeys on a pseudo-terminal, on pipes, and with a fake terminal and clock.

The arguments are the paths of showkeys, and of a build of it with fake_terminal.c.
"""

import os
import pty
import random
import select
import subprocess
import sys
import time
import unittest

FAKED_SHOWKEYS = sys.argv.pop()
SHOWKEYS = sys.argv.pop()
PATIENCE_SECONDS = 20
ESCAPE_MS = 50
SEQUENCE_MS = 500


def piped(data, term="xterm"):
    environment = {**os.environ, "TERM": term}
    run = subprocess.run(
        [SHOWKEYS], input=data, env=environment, capture_output=True, check=True, timeout=PATIENCE_SECONDS
    )
    return run.stdout.decode().splitlines()


def timed(redraw_ms, arrivals):
    """Each arrival is a time and the bytes that come then."""
    script = f"{redraw_ms}\n" + "".join(f"{at_ms} {byte}\n" for at_ms, data in arrivals for byte in data)
    output = subprocess.check_output(
        [FAKED_SHOWKEYS], input=script, env={**os.environ, "TERM": "xterm"}, text=True, timeout=PATIENCE_SECONDS
    )
    return output.splitlines()


class OnATerminal(unittest.TestCase):
    def setUp(self):
        self.terminal, line = pty.openpty()
        self.program = subprocess.Popen([SHOWKEYS], stdin=line, stdout=line, env={**os.environ, "TERM": "xterm"})
        os.close(line)
        self.addCleanup(os.close, self.terminal)
        self.addCleanup(self.program.wait)
        self.addCleanup(self.program.kill)
        self.opening = self.read_until(b"\n")
        self.assertIn(b"\033[?2004h\033[>31u\033[?u", self.opening)

    def read_until(self, end):
        output = b""
        while not output.endswith(end):
            self.assertTrue(select.select([self.terminal], [], [], PATIENCE_SECONDS)[0], output)
            output += os.read(self.terminal, 1)
        return output

    def check(self, sent, *lines):
        os.write(self.terminal, sent)
        self.assertEqual([self.read_until(b"\n").decode().strip() for _ in lines], list(lines))

    def test_a_lone_escape_comes_once_with_no_more_input(self):
        self.check(b"\033", "key escape")
        self.check(b"j", "key j")

    def test_a_stalled_paste_runs_no_commands(self):
        self.check(b"\033", "key escape")
        self.check(b"[200~\x03")
        time.sleep(0.6)
        self.check(b"\x10\r\033[201~x", r'paste "\x03\x10\x0d"', "key x")

    def test_a_query_gets_its_answer(self):
        self.check(b"\x10", "key ctrl+p")
        self.assertEqual(self.read_until(b"n"), b"\033[6n")
        self.check(b"\033[1;2R\033[1;2R", "cursor at row 1, column 2", "key shift+f3")

    def test_shortcuts_go_by_the_base_key_and_not_by_releases(self):
        self.check(b"\033[1089::99;5:3u\033[99;5:3u", "release ctrl+U+0441, base c", "release ctrl+c")
        self.check(b"\033[1089::99u\033[1079::112;5u", "key U+0441, base c", "key ctrl+U+0437, base p")
        self.assertEqual(self.read_until(b"n"), b"\033[6n")
        self.check(b"\033[1089::99;5u", "key ctrl+U+0441, base c")
        self.assertEqual(self.program.wait(PATIENCE_SECONDS), 0)

    def test_on_dvorak_and_colemak_shortcuts_go_by_the_key_itself(self):
        self.check(b"\033[106::99;5u\033[115::100;5ux", "key ctrl+j, base c", "key ctrl+s, base d", "key x")
        self.check(b"\033[99::105;5u", "key ctrl+c, base i")
        self.assertEqual(self.program.wait(PATIENCE_SECONDS), 0)

    def test_ctrl_d_throws_away_the_rest_of_its_read(self):
        self.assertIn(b"Ctrl+D throws away type-ahead", self.opening)
        self.check(b"a\x04b\x03", "key a", "key ctrl+d")
        self.check(b"x", "key x")
        self.check(b"\x03", "key ctrl+c")
        self.assertEqual(self.program.wait(PATIENCE_SECONDS), 0)

    def test_quitting_restores_the_terminal(self):
        self.check(b"\033[<64;9;4M\x03", "mouse scroll wheel_up at row 4, column 9", "key ctrl+c")
        self.read_until(b"\033[<u\033[?2004l")
        self.assertEqual(self.program.wait(PATIENCE_SECONDS), 0)


class OnAPipe(unittest.TestCase):
    def test_the_end_of_the_input_releases_what_was_held(self):
        self.assertEqual(piped(b"\033[99za\033"), [r'unknown "\x1b[99z"', "key a", "key escape"])

    def test_a_keys_details_are_printed(self):
        self.assertEqual(
            piped(b"\033[97:65:113;2:2;65u\033[0;;233:98u"),
            ['key shift+a, repeat, shifted A, base q, text "A"', r'key U+00E9, text "\xc3\xa9b"'],
        )

    def test_a_base_key_names_a_shortcut_only_for_a_character_outside_ascii(self):
        def effect(codes):
            return piped(f"\033[{codes};5ux".encode())[1:]

        effects = {"c": [], "d": [], "p": ["\033[6nkey x"]}
        ascii_codes = [9, 13, 27, *range(32, 128)]
        f13, keypad_0, keypad_left = 57376, 57399, 57417
        for base, shortcut in effects.items():
            for code in [*ascii_codes, f13, keypad_0, keypad_left]:
                self.assertEqual(effect(f"{code}::{ord(base)}"), effects.get(chr(code), ["key x"]), (code, base))
            for character in "\u00a0éсψב日😀":
                self.assertEqual(effect(f"{ord(character)}::{ord(base)}"), shortcut, (character, base))

    def test_the_table_comes_from_terminfo(self):
        self.assertEqual(piped(b"\033[[Aa", "xterm"), [r'unknown "\x1b[[A"', "key a"])
        self.assertEqual(piped(b"\033[[Aa", "linux"), ["key f1", "key a"])
        self.assertEqual(piped(b"\033[7$a", "rxvt"), ["key shift+home", "key a"])
        self.assertEqual(piped(b"\033A\033Pa", "vt52"), ["key up", "key f1", "key a"])

    def test_a_terminal_that_terminfo_lacks_gets_the_usual_keys(self):
        self.assertEqual(piped(b"\033[1;5C", "no-such-terminal"), ["key ctrl+right"])

    def test_the_usual_keys_agree_with_terminfo_on_xterm(self):
        names = {"kUP": "up", "kDN": "down", "kLFT": "left", "kRIT": "right", "kHOM": "home", "kEND": "end",
                 "kIC": "insert", "kDC": "delete", "kPRV": "page_up", "kNXT": "page_down"}
        suffixes = {"": "shift+", "3": "alt+", "4": "alt+shift+", "5": "ctrl+", "6": "ctrl+shift+", "7": "ctrl+alt+"}
        keys = {name + suffix: held + key for name, key in names.items() for suffix, held in suffixes.items()}
        for index in range(60):
            held = ["", "shift+", "ctrl+", "ctrl+shift+", "alt+"][index // 12]
            keys[f"kf{index + 1}"] = f"{held}f{index % 12 + 1}"

        sent = b"".join(subprocess.check_output(["tput", "-Txterm", name]) for name in keys)
        self.assertEqual(piped(sent, "no-such-terminal"), [f"key {key}" for key in keys.values()])


class WithSlowRedraws(unittest.TestCase):
    def test_a_sequence_that_starts_during_a_redraw_gets_its_whole_wait(self):
        arrivals = [(0, b"\033"), (1, b"[A"), (30, b"\033"), (61, b"[B")]
        self.assertEqual(timed(30, arrivals), ["key up", "key down"])

    def test_escape_may_stall_once_the_terminal_has_answered(self):
        arrivals = [(0, b"\033[?31u"), (100, b"\033"), (100 + SEQUENCE_MS - 1, b"[27u")]
        self.assertEqual(timed(30, arrivals), ["keyboard flags 31", "key escape"])

    def test_a_reply_that_ctrl_d_cuts_is_whole_after_a_redraw(self):
        arrivals = [(0, b"\x04\033[24;"), (1, b"80R")]
        self.assertEqual(timed(2 * SEQUENCE_MS, arrivals), ["key ctrl+d", "cursor at row 24, column 80"])

    def test_escape_may_join_a_key_that_comes_nearly_two_redraws_later(self):
        self.assertEqual(timed(100, [(0, b"x"), (1, b"\033"), (199, b"j")]), ["key x", "key alt+j"])

    def test_whatever_arrives_in_time_is_whole_however_long_redraws_take(self):
        events = [
            (b"\033", "key escape"),
            (b"j", "key j"),
            ("€".encode(), "key U+20AC"),
            (b"\033[A", "key up"),
            (b"\033[<0;9;4M", "mouse press left at row 4, column 9"),
            (b"\033]52;c;QUJD\a", "reply to another query"),
            (b"\033]11;rgb:0/0/0\033\\", "reply to another query"),
            (b"\033[99z", r'unknown "\x1b[99z"'),
        ]
        for seed in range(300):
            draw = random.Random(seed)
            redraw_ms = draw.randrange(draw.choice([ESCAPE_MS, 2 * SEQUENCE_MS]))
            sent = draw.choices(events, k=20)
            arrivals, now_ms = [], 0
            for data, _ in sent:
                for at in range(len(data)):
                    wait_ms = ESCAPE_MS if data[:at] in (b"\033", b"\033[", b"\033]") else SEQUENCE_MS
                    now_ms += draw.choice([0, draw.randrange(wait_ms), wait_ms - 1])
                    arrivals.append((now_ms, data[at : at + 1]))

                # An ESC may be read a redraw late, and no loop can time what comes during the next.
                if data == b"\033":
                    now_ms += redraw_ms + max(redraw_ms + 1, ESCAPE_MS)

            self.assertEqual(timed(redraw_ms, arrivals), [line for _, line in sent], f"seed {seed}")


unittest.main()
