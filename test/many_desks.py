#!/usr/bin/env python3
"""Takes files between browsers in Chromium, for what a page test can't arrange: many files chosen
in one go, the time that they take, and a clock that's put back."""
import datetime, json, pathlib, sys, tempfile, time

sys.dont_write_bytecode = True
from support.chromium import Tab, call, site_in_chromium

# The page's clock is `behind` milliseconds slow, and what it downloads is kept in `downloaded`.
DESK = """
  behind = 0
  const now = Date.now
  Date.now = () => now() - behind
  const createObjectURL = URL.createObjectURL
  URL.createObjectURL = file => {
    file.text().then(text => downloaded = text)
    return createObjectURL(file)
  }"""


def new_browser(screen):
    context = call("Target.createBrowserContext")
    call("Browser.setDownloadBehavior", behavior="deny", **context)
    return Tab(screen, DESK, **context)


def download(tab, button):
    tab.run("downloaded = null")
    tab.click(button)
    tab.wait_until("downloaded")
    return tab.run("downloaded")


def texts(tab, selector):
    return tab.run(f"[...document.querySelectorAll('{selector}')].map(it => it.textContent)")


def add_in_one_go(tab, files):
    """Returns what the page says about each file, by its name."""
    with tempfile.TemporaryDirectory() as folder:
        paths = [pathlib.Path(folder, name) for name in files]
        for path in paths:
            path.write_text(files[path.name])
        field = call("Runtime.evaluate", tab.session, expression="document.querySelector('[type=file]')")
        chosen = [str(path) for path in paths]
        call("DOM.setFileInputFiles", tab.session, files=chosen, objectId=field["result"]["objectId"])
        tab.expect(paths[-1].name)
        tab.wait_until("!document.body.textContent.includes('Saving…')")
    said = dict(zip(texts(tab, ".file"), texts(tab, ".outcome")))
    tab.click("Dismiss")
    return said


def a_clock_that_is_put_back_keeps_its_order():
    """Returns the file of an agent whose last answer was a clearing."""
    desk = new_browser("drill")
    desk.sign_in("Ann")
    for answer in ["Covered"] * 3 + ["Not covered"] * 30:
        if answer == "Not covered":
            desk.run("behind = 3 * 3600_000")
        desk.wait_until("document.querySelector('#call button:enabled')")
        desk.run(f"[...document.querySelectorAll('#call button')].find(it => it.textContent.includes('{answer}')).click()")
        desk.wait_until("document.querySelector('.debrief')")
        if texts(desk, ".standing") == ["On hold"]:
            break
        desk.click("Next call")

    file = download(desk, "Hand in my results")
    supervisor = new_browser("team")
    add_in_one_go(supervisor, {"ann.json": file})
    supervisor.click("Ann")
    supervisor.expect("The hold lifts after 20 more calls.")
    return file


def bad_files_do_not_stop_the_others(sound):
    recall = download(new_browser("recall"), "Download")
    supervisor = new_browser("team")
    files = {"recall.json": recall, "half.json": sound[: len(sound) // 2], "ann.json": sound, "again.json": sound}
    said = add_in_one_go(supervisor, files)
    assert said["recall.json"].startswith("Refused") and said["half.json"].startswith("Refused"), said
    assert said["ann.json"].endswith("new answers.") and said["again.json"] == "Ann: nothing was new.", said
    assert texts(supervisor, ".agent b") == ["Ann"]


def thirty_long_files_take_under_ten_seconds(agents=30, answers=300):
    desk = new_browser("team")
    desk.click("Add a sample team")
    team = json.loads(download(desk, "Download results"))
    morning = datetime.datetime(2027, 1, 8, 6)
    files = {}
    for number in range(agents):
        given = team["agents"][number % 5]["attempts"]
        times = [morning + datetime.timedelta(seconds=20 * at) for at in range(answers)]
        attempts = [{**given[at % len(given)], "at": f"{when.isoformat()}.000Z"} for at, when in enumerate(times)]
        agent = {"name": f"Agent {number}", "is_on_team": True, "attempts": attempts}
        files[f"{number}.json"] = json.dumps({**team, "agents": [agent]})

    began = time.monotonic()
    said = add_in_one_go(desk, files)
    took = time.monotonic() - began
    print(f"{agents} files of {answers} answers took {took:.1f} s.")
    assert list(said.values()) == [f"Agent {number}: {answers} new answers." for number in range(agents)], said
    assert took < 10
    for _ in range(2):
        desk.wait_until("document.querySelector('.totals')")
        assert sum(map(int, texts(desk, ".totals dd"))) == agents + 5
        assert download(desk, "Download CSV").count(f",35,{answers},") == agents
        desk.run("downloaded = 'before'; location.reload()")
        desk.wait_until("!window.downloaded")


with site_in_chromium():
    bad_files_do_not_stop_the_others(a_clock_that_is_put_back_keeps_its_order())
    thirty_long_files_take_under_ten_seconds()
