# List every package with its version, as pip freeze does, those that your own packages need included.
# files: src/browser_markup.py src/element_ends.py src/page_encoding.py
