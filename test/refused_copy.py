#!/usr/bin/env python3
# A link that the browser won't copy is shown instead. The page tests' browser always copies.
import sys

sys.dont_write_bytecode = True
from driver.devtools import Page, start

# This is `first_sent`, from site/src/rules/link.tests.
CODE = "Oyu2d4PfMD5tPrZXQ3LDqG1lICYgPGJyw7tsw6llPiAjMT-CwH_lsaIC_AHK-AAYGQAYKwOE3zB0VFnOhd2hAghBH4eCi634shhkGDLCufPAfiyC_26Y-xh4GCiCi634shQYMoKLrfiyGLQYMgY"

with start() as (chromium, site):
    link = f"{site}#hole={CODE}"
    page = Page(chromium, link)
    refusal = {"permission": {"name": "clipboard-write"}, "setting": "denied"}
    chromium.call("Browser.setPermission", **refusal, **page.context)
    page.click("Copy link")
    words = "This browser wouldn't copy the link, so here it is."
    page.expect("document.querySelector('dialog[open] label')?.textContent", words)
    page.expect("document.querySelector('dialog[open] input').value", link)
    page.click("Close")
    page.expect("document.querySelector('dialog[open]') == null", True)
