#!/usr/bin/env python3
"""Has the browser refuse to remove a portrait, to list the wall, and to read a portrait."""
from drawings import A
from page import fresh_page


def refuse(tab, *methods):
    """The wall's files are in IndexedDB. These calls to it fail, until relent() is run in the page."""
    tab.run(f"""{{
        const store = IDBObjectStore.prototype, working = {{}}
        for (const method of {list(methods)}) {{
            working[method] = store[method]
            store[method] = () => {{ throw new DOMException('', 'UnknownError') }}
        }}
        window.relent = () => void Object.assign(store, working)
    }}""")


def expect_a_to_hang(tab):
    tab.open_wall()

    # An empty frame from the last look stays until its portrait has been read again.
    tab.wait_for(".portrait")
    assert tab.texts(".plaque > span > *") == ["Not recognized", "9.7% alike", "Cousins", "1.40 m of ink"]
    assert len(tab.texts(".portraits > li")) == 1 and tab.texts(".record li") == ["Cousins: 0 of 1 recognized"]


def expect_a_once_it_works_again(tab):
    tab.run("relent()")
    tab.click("Back to the studio")
    expect_a_to_hang(tab)


def check_removing(tab):
    tab.choose(0)
    refuse(tab, "delete")
    tab.take_it_down()
    tab.wait_for(".refusal")
    assert tab.texts(".refusal :is(h2, p)") == [
        "Nothing has moved",
        "This browser wouldn’t take the portrait down, so it’s still on the wall.",
    ]
    assert tab.texts(".refusal button") == ["Close"]
    tab.load()
    expect_a_to_hang(tab)


def check_listing(tab):
    refuse(tab, "getAll", "getAllKeys", "openCursor")
    tab.open_wall()
    assert tab.texts(".portraits > li") == []
    assert tab.texts(".record") == ["This browser won’t let the page see your wall just now."]
    expect_a_once_it_works_again(tab)


def check_reading(tab):
    refuse(tab, "get")
    tab.open_wall()
    assert tab.texts(".portraits > li > *") == ["This portrait can’t be opened", "Take it down"]
    assert tab.texts(".record li") == []
    expect_a_once_it_works_again(tab)


with fresh_page(in_real_time=True) as tab:
    tab.hang(A)
    for check in [check_removing, check_listing, check_reading]:
        tab.load()
        check(tab)
