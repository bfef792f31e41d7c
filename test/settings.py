#!/usr/bin/env python3
"""Makes a setting in a module through each kind of import, and reads it through each."""
from itertools import product

from helpers.edits import check_cases

# Each has an import, and the way to the module's dict after it. A Kernel makes up the modules.
IMPORTS = [
    ("pass", "conf_.env"),
    ("import conf_", "conf_.env"),
    ("import os, conf_", "conf_.env"),
    ("if os: import conf_", "conf_.env"),
    ("import conf_ as other_", "other_.env"),
    ("from conf_ import env as env_", "env_"),
]

SETTINGS = [
    ["IMPORT\nENV['Y'] = k"],
    ["IMPORT\nENV['Y'] = k\nIMPORT"],
    ["IMPORT", "ENV['Y'] = k"],
    ["def f_():\n    IMPORT\n    ENV['Y'] = k", "f_()"],
]

READINGS = [
    ["IMPORT\ndisplay(ENV['Y'])"],
    ["IMPORT", "display(ENV['Y'])"],
    ["conf_ = None", "import conf_", "IMPORT\ndisplay(ENV['Y'])"],
    ["def g_():\n    IMPORT\n    return ENV['Y']", "display(g_())"],
    ["IMPORT\ndef g_(): return ENV['Y']", "display(g_())"],
]


def filled(templates):
    for cells, (line, way) in product(templates, IMPORTS):
        yield [cell.replace("IMPORT", line).replace("ENV", way) for cell in cells]


pairs = product(filled(SETTINGS), filled(READINGS))
cases = [["import conf_", *setting, *reading] for setting, reading in pairs]
cases += [
    ["import conf_", "conf_.year = k", "import conf_  # spared", "display(conf_.year)"],
    ["import conf_", "conf_.year = k", "from conf_ import year as year_", "display(year_)"],
    ["import conf_; other_ = conf_", "import conf_", "other_.year = k", "display(conf_.year)"],
    ["import conf_", "conf_.year = k", "import config_", "display(config_.year)  # spared"],
    ["from conf_ import env as a_", "a_['Y'] = k", "from conf_ import year as b_\ndisplay(b_)  # spared"],
]
check_cases("import os", cases)
