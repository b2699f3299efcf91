#!/usr/bin/env python3
"""Measures each word of a cabinet's key on the built server, at widths from 320 pixels up."""
from support.chromium import open_tab
from support.server import become_sawyer, call, mark_for, serving, spoil

# Gives what can't be read. Any column should fit an ordinary word of 12 letters.
FAULTS = r"""(() => {
  const key = document.querySelector(".parts-key"), faults = [];
  const texts = (selector) => [...document.querySelectorAll(selector)].map((it) => +it.textContent);
  const drawn = texts(".balloon text, .loose-panels text").sort((a, b) => a - b);
  if (`${texts(".parts-key td:first-child")}` != `${drawn}`) faults.push("a drawn part isn't listed");
  for (const box of [document.documentElement, key])
    if (box.scrollWidth > box.clientWidth) faults.push("it scrolls sideways");

  for (const name of key.querySelectorAll("td button")) {
    const text = document.createTreeWalker(name, NodeFilter.SHOW_TEXT).nextNode();
    for (const word of text.data.matchAll(/\S+/g)) {
      const range = new Range();
      range.setStart(text, word.index);
      range.setEnd(text, word.index + word[0].length);
      const pieces = [...range.getClientRects()], width = pieces.reduce((sum, it) => sum + it.width, 0);
      const style = getComputedStyle(name.closest("td"));
      const room = name.closest("td").clientWidth - parseFloat(style.paddingLeft) - parseFloat(style.paddingRight);
      if (pieces.length > 1 && (word[0].length <= 12 || width < room - 2)) faults.push(`${word[0]} is broken`);
    }
  }

  for (const state of key.querySelectorAll(".badge")) {
    const [box, cell] = [state, state.closest("td")].map((it) => it.getBoundingClientRect());
    const edge = Math.min(key.getBoundingClientRect().right, cell.right, innerWidth);
    if (box.width == 0 || box.right > edge + 0.5 || state.scrollWidth > state.clientWidth)
      faults.push(`${state.textContent} is cut off`);
  }
  return [...new Set(faults)];
})()"""


with serving() as log, open_tab() as tab:
    call("samples/load")
    cabinets = {it["code"]: it["id"] for it in call("kitchens/floor")["in_progress"][0]["cabinets"]}
    largest = {"length": 3_000, "width": 3_000, "material": "white_oak", "thickness": 60}
    for name in ["W" * 40, "Backsplashes and countertop upstands"] + [f"{'n' * n} panel" for n in range(6, 24)]:
        call("extras/add", cabinet_id=cabinets["B2"], name=name, entered=largest, is_sprayed=True)

    become_sawyer(log)
    for times in range(10):
        number = spoil({"cabinet_id": cabinets["B2"], "number": 23}, times_recut=times)["number"]
        call("saw/mark_recut", marks=[mark_for(call("log/one", number=number))])

    unreadable = {}
    for code in ["B2", "B4"]:
        spoil({"cabinet_id": cabinets[code], "number": 2})
        tab.visit(f"/cabinets/{cabinets[code]}")
        for width in [*range(320, 1_400, 4), 769, 895, 1_920, 3_840]:
            tab.send("Emulation.setDeviceMetricsOverride", width=width, height=800, deviceScaleFactor=1, mobile=False)
            for fault in tab.evaluate(FAULTS):
                unreadable.setdefault(f"{code}: {fault}", []).append(width)

    assert not unreadable, "\n".join(f"{fault} from {min(at)} to {max(at)}" for fault, at in unreadable.items())
