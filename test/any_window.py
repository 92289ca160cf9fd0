#!/usr/bin/env python3
"""Tries the studio and both galleries in windows of many sizes, from 568 by 320 up."""
import random

from drawings import A, B, LIKE_NO_FACE
from page import find, fresh_page

LOOKING = """{
    const all = selector => [...document.querySelectorAll(selector)]
    const box = it => it.getBoundingClientRect()
    const overlap = (a, b) => a.left < b.right && b.left < a.right && a.top < b.bottom && b.top < a.bottom
    const name = it => it.innerText || it.className

    // This is the part of the window that's left for an element by the boxes that cut it off.
    const view_of = element => {
        let view = { left: 0, top: 0, right: innerWidth, bottom: innerHeight }
        for (let it = element.parentElement; it != document.body; it = it.parentElement) {
            if (getComputedStyle(it).overflowY == 'visible' || getComputedStyle(it).display == 'contents') continue
            view = { ...view, top: Math.max(view.top, box(it).top), bottom: Math.min(view.bottom, box(it).bottom) }
        }
        return view
    }
    const is_whole = element => {
        const [it, view] = [box(element), view_of(element)]
        return it.left >= view.left && it.right <= view.right && it.top >= view.top - 0.5 && it.bottom <= view.bottom + 0.5
            && element.scrollHeight <= element.clientHeight + (element.matches('button') ? 0 : Infinity)
    }

    window.faults_at_a_glance = (selector, buttons = []) => {
        scrollTo(0, 0)
        const wanted = [...all(selector), ...buttons]
        return wanted.flatMap((it, i) => [
            ...is_whole(it) ? [] : [`${name(it)} isn't in view`],
            ...wanted.slice(0, i).filter(other => overlap(box(it), box(other))).map(other => `${name(it)} covers ${name(other)}`),
        ])
    }

    window.faults_on_scrolling = () => {
        const [[button], [note], [visitor]] = ['[aria-describedby=fate]', '#fate', '.visitor'].map(all)
        const faults = new Set(), unseen = new Set(all('.exits button'))
        for (let y = 0; y < document.documentElement.scrollHeight - innerHeight + 4; y += 4) {
            scrollTo(0, y)
            for (const it of unseen) if (is_whole(it)) unseen.delete(it)
            if (!button || !overlap(box(button), view_of(button))) continue
            if (!is_whole(note)) faults.add("the note isn't in view with its button")
            if (overlap(box(note), box(visitor))) faults.add('the note covers the visitor')
        }
        return [...faults, ...[...unseen].map(it => `${name(it)} is cut off`)]
    }
}"""

MAIN_TOOLS = ", ".join(map(find, ["Draw", "Push slack", "Pull", "Undo", "Step back"]))
STUDIO = f"faults_at_a_glance('#sheet, .advice, .spool', [{MAIN_TOOLS}])"
GALLERY = "faults_at_a_glance('.speech > *, .lineup .frame, .lineup figcaption, .rosette, .exits > *')"
SCROLLING = "faults_on_scrolling()"

lots = random.Random(1)
WINDOWS = [(width, height) for width in [568, 640, 704, 960, 1100, 1101, 2560] for height in [320, 479, 480, 550, 640, 1440]]
WINDOWS += [(lots.randint(568, 1400), lots.randint(320, 700)) for _ in range(250)]
SIDEWAYS = [(width, height) for width, height in WINDOWS if width <= 1100 and (height < 480 or width >= 2 * height)]


def faults_in(tab, screen, windows, check):
    tab.run(LOOKING)
    for width, height in windows:
        tab.resize(width, height)
        tab.run("new Promise(requestAnimationFrame)")
        if faults := tab.run(check):
            yield f"{screen} at {width} by {height}: {faults}"


def faults_in_gallery(tab, screen):
    yield from faults_in(tab, screen, WINDOWS, SCROLLING)
    yield from faults_in(tab, screen, SIDEWAYS, GALLERY)


with fresh_page(in_real_time=True) as tab:
    tab.call("Emulation.setEmulatedMedia", features=[{"name": "prefers-reduced-motion", "value": "reduce"}])
    tab.open_drawing(A)
    faults = [*faults_in(tab, "the studio", SIDEWAYS, STUDIO)]
    tab.step_back_to_her_choice()
    faults += faults_in_gallery(tab, "the gallery")

    # She has the most to say about a line that's like none of the faces.
    tab.hang(LIKE_NO_FACE)
    tab.choose(0)
    faults += faults_in_gallery(tab, "a line that's like no face")

    tab.hang(A)
    tab.open_drawing(B)
    tab.click("Clear")
    tab.choose(0)
    faults += faults_in_gallery(tab, "a hung portrait")
    assert not faults, "\n".join([f"{len(faults)} faults", *faults])
