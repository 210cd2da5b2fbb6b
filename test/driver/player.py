"""Plays the game in a tab, and reads it back."""
import json
import time


class Player:
    def __init__(self, tab):
        self.tab = tab

    def read(self, expression):
        """Lets the page finish answering, and then evaluates this."""
        settle = 'scheduler.postTask(() => {}, { priority: "background" })'
        return self.tab.evaluate(f"{settle}.then(() => {expression})")

    def wait_until(self, expression):
        deadline = time.monotonic() + 60
        while not self.read(expression):
            assert time.monotonic() < deadline, f"This never came true: {expression}"
            time.sleep(0.01)

    def visit(self, query):
        self.tab.visit(query)
        self.wait_until('document.querySelector(".slider") && !location.search.includes("word")')

    def begin_afresh(self, query="?night=1"):
        self.visit("?night=1")
        self.read('{ localStorage.clear(); localStorage.muted = "true"; }')
        self.visit(query)

    def go_back(self):
        history = self.tab.call("Page.getNavigationHistory")
        earlier = history["entries"][history["currentIndex"] - 1]
        self.tab.send("Page.navigateToHistoryEntry", entryId=earlier["id"])
        arrival = self.tab.wait_for("method", "Page.frameNavigated")["params"]["type"]
        assert arrival == "BackForwardCacheRestore", "The browser didn't keep the older page."

    def press(self, *labels):
        """Presses the button whose name starts with each label in turn."""
        for label in labels:
            button = f"""[...document.querySelectorAll("button")]
              .find((it) => (it.ariaLabel ?? it.textContent).trim().startsWith({json.dumps(label)}))"""
            self.wait_until(button + "?.isConnected")
            self.read(button + ".click()")

    def heights(self):
        return self.read('[...document.querySelectorAll(".slider")].map((it) => +it.ariaValueNow)')

    def hang(self, word, wanted):
        self.press(word)
        for number, (height, goal) in enumerate(zip(self.heights(), wanted), 1):
            arrow = f"{'Raise' if goal > height else 'Lower'} letter {number}"
            self.press(*[arrow] * abs(goal - height))

    def reopen(self, word):
        self.visit("?night=1")
        self.press(word)

    def texts(self, selector):
        return self.read(f'[...document.querySelectorAll("{selector}")].map((it) => it.textContent)')

    def make_a_move(self):
        """Starts a tube or lays a run, as the hint says."""
        self.press("Hint")
        self.read('document.querySelector(".hinted").click()')

    def bend_until(self, bare):
        self.press("Bend it")
        while self.texts(".progress small") != [bare]:
            self.make_a_move()
