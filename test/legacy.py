#!/usr/bin/env python3
"""Tests the older Python code by itself."""
import sys
import unittest

sys.dont_write_bytecode = True

from project import ROOT, libras

SAMPLES = (ROOT / "samples/dictionary.txt").read_text(encoding="utf-8")


def steps(forms, hand=">"):
    return libras.read(f"X | BR | {hand} | {forms}")[0]["steps"]


class Reader(unittest.TestCase):
    def test_an_entry_has_its_line_and_both_hands(self):
        self.assertEqual(
            libras.read("# first\r\n\r\nMÃE | RJ | < | D.nariz.toque # note\r\n"),
            [{"line": 3, "word": "MÃE", "region": "RJ", "hand": "<", "steps": [(None, ("D", "nariz", "toque"))]}],
        )

    def test_shorthand_is_the_same_as_spelling_it_out(self):
        for short, spelled_out in [
            ("B.boca.abre", "B.boca.abre & -"),
            ("= L.ombro>.reto<", "L.ombro>.reto< & L.ombro<.reto>"),
            ("~ S.neutro>.cima", "S.neutro>.cima & S.neutro<.parado ; S.neutro>.parado & S.neutro<.cima"),
            ("V.peito.toque / B.peito<", "V.peito.toque & B.peito<.parado"),
            ("B.boca.abre *2", "B.boca.abre ; B.boca.abre"),
        ]:
            for hand in "<>":
                self.assertEqual(steps(short, hand), steps(spelled_out, hand))

    def test_a_mark_leaves_the_steps_as_they_are(self):
        for hand in "<>":
            self.assertEqual(steps("L.neutro.reto> / B.peito<", hand + "!"), steps("L.neutro.reto> / B.peito<", hand))

    def test_mistakes_are_refused(self):
        for forms in ["", "- & -", "Z.boca.abre", "B.ombro.abre", "B.boca>.abre", "B.boca.reto", "B.boca.abre *1"]:
            with self.assertRaisesRegex(libras.NotationError, "^line 1: "):
                steps(forms)

    def test_the_samples_are_read(self):
        self.assertEqual(len(libras.read(SAMPLES)), 21)


class Writer(unittest.TestCase):
    def test_both_hands_are_spelled_out(self):
        [entry] = libras.read("OI|SP|<|I.neutro<.arco>*2")
        self.assertEqual(libras.write_entry(entry), "OI | SP | < | I.neutro<.arco> & - ; I.neutro<.arco> & -")

    def test_each_shorthand_is_found_again(self):
        for forms in [
            "B.boca.abre *9 ; B.boca.abre",
            "= L.ombro>.reto< ; ~ S.neutro>.cima *3",
            "V.peito.toque / B.peito< ; - & B.boca.abre ; B.boca.abre & C.testa.fecha",
        ]:
            line = f"X | BR | < | {forms}"
            self.assertEqual(libras.write_entry(libras.read(line)[0], shorthand=True), line)

    def test_a_mark_is_kept(self):
        for hand in ("<!", ">!"):
            line = f"X | BR | {hand} | L.neutro.reto> & B.peito<.toque"
            for shorthand in (False, True):
                self.assertEqual(libras.write_entry(libras.read(line)[0], shorthand), line)

    def test_the_samples_read_back(self):
        for entry in libras.read(SAMPLES):
            for shorthand in (False, True):
                self.assertEqual(libras.read(libras.write_entry(entry, shorthand)), [{**entry, "line": 1}])


unittest.main()
