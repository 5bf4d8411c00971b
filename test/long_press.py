#!/usr/bin/env python3
# A finger that rests on the green drags as a prompt one does. The page tests' fingers never make a
# long press, so this drives the built page with the touch emulation of Chromium's DevTools.
import json
import sys
import time

sys.dont_write_bytecode = True
from driver.devtools import Page, start


class Phone(Page):
    def __init__(self, chromium, site):
        super().__init__(chromium, site, width=390, height=800, has_touch=True)
        self.read("menus = 0; addEventListener('contextmenu', () => menus += 1)")
        self.read("lifts = 0; addEventListener('pointerup', () => lifts += 1)")

    # Chromium doesn't answer for a mouse event that it turns into a touch.
    def mouse(self, step, down, button="left", **more):
        x, y = self.middle
        event = {"type": f"mouse{step}", "x": x, "y": y + down, "button": button, "clickCount": 1}
        event["pointerType"] = "pen" if self.pointer == "pen" else "mouse"
        self.chromium.send("Input.dispatchMouseEvent", self.session, **event, **more)
        time.sleep(0.05)

    def rest(self):
        menus = self.read("menus")
        time.sleep(2)
        self.expect("menus", menus + 1)

    # DevTools can't make a long press with a pen, or with a finger that has moved.
    def ask_for_menu(self):
        menu = {"pointerType": self.pointer, "button": -1, "bubbles": True, "cancelable": True}
        event = f"new PointerEvent('contextmenu', {json.dumps(menu)})"
        would_open = self.read(f"document.querySelector('#green').dispatchEvent({event})")
        assert would_open is False, "the browser's menu would take the drag away"

    def right_click(self):
        self.mouse("Pressed", self.down, button="right", buttons=3)
        self.mouse("Released", self.down, button="right", buttons=1)

    # This goes 120 pixels down from the middle of the green, and pauses on the way.
    def drag(self, pause=lambda: None, pause_at=0, pointer="touch"):
        self.pointer = pointer
        self.call("Emulation.setEmitTouchEventsForMouse", enabled=pointer == "touch")
        self.middle = self.read("""(box => [box.x + box.width / 2, box.y + box.height / 2])
            (document.querySelector('#green').getBoundingClientRect())""")
        lifts = self.read("lifts")
        for self.down in (0, 60, 120):
            self.mouse("Moved" if self.down else "Pressed", self.down, buttons=1)
            if self.down == pause_at:
                pause()
        self.mouse("Released", 120)
        self.expect("lifts", lifts + 1)


TALLY = "[...document.querySelectorAll('.tally dd')].map(it => it.textContent)"
AIM = "[...document.querySelectorAll('.reading')].map(it => it.textContent)"
LIE = "document.querySelector('#green').ariaLabel"
PLACE = "[...document.querySelectorAll('.inspector [type=number]')].map(it => it.value)"


def a_finger_that_rests_still_putts(phone):
    phone.drag(phone.rest)
    phone.expect(AIM, ["0°", "3.9 m/s"])
    phone.expect(LIE, "The ball is on turf, 1.1 m from the cup.")
    phone.expect(TALLY, ["2", "1", "0"])


def a_held_post_goes_where_a_prompt_drag_takes_it_in_one_step(phone):
    for label in ("My holes", "New hole", "Add post"):
        phone.click(label)
    phone.expect(PLACE, ["5", "2.5"])
    phone.drag()
    prompt = phone.read(PLACE)
    assert prompt != ["5", "2.5"]
    phone.click("Undo")
    phone.expect(PLACE, ["5", "2.5"])
    phone.drag(phone.rest)
    phone.expect(PLACE, prompt)
    phone.click("Undo")
    phone.expect(PLACE, ["5", "2.5"])


# The pointers take turns on one page, as on a laptop that has a touch screen.
def only_a_right_click_calls_a_drag_off(phone, reading, untouched, take_back):
    for pointer, pause, pause_at, should_work in [
        ("touch", phone.rest, 0, True),
        ("mouse", phone.right_click, 0, False),
        ("touch", phone.ask_for_menu, 60, True),
        ("mouse", phone.right_click, 120, False),
        ("pen", phone.ask_for_menu, 0, True),
        ("pen", phone.right_click, 60, False),
        ("pen", phone.ask_for_menu, 120, True),
        ("mouse", lambda: time.sleep(1), 0, True),
    ]:
        phone.expect(reading, untouched)
        phone.drag(pause, pause_at, pointer)
        has_worked = phone.read(reading) != untouched
        assert has_worked == should_work, (pointer, pause.__name__, pause_at, has_worked)
        if has_worked:
            phone.click(take_back)


def in_play_only_a_right_click_calls_a_drag_off(phone):
    for label in ("My holes", "New hole", "Play"):
        phone.click(label)
    only_a_right_click_calls_a_drag_off(phone, TALLY, ["–", "0", "0"], "Restart hole")


def in_the_editor_only_a_right_click_calls_a_drag_off(phone):
    for label in ("My holes", "New hole", "Add post"):
        phone.click(label)
    only_a_right_click_calls_a_drag_off(phone, PLACE, ["5", "2.5"], "Undo")


tests = [
    in_play_only_a_right_click_calls_a_drag_off,
    in_the_editor_only_a_right_click_calls_a_drag_off,
    a_finger_that_rests_still_putts,
    a_held_post_goes_where_a_prompt_drag_takes_it_in_one_step,
]

with start() as (chromium, site):
    for test in tests:
        print(test.__name__, flush=True)
        phone = Phone(chromium, site)
        test(phone)
        phone.close()
