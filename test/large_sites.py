"""Helpers for the scripts that run the built program on a large site."""
from pathlib import Path


def save(name, links):
    """Writes a page with these links into the folder site."""
    path = Path("site", name)
    path.parent.mkdir(parents=True, exist_ok=True)
    path.write_text("<html>" + "".join(f'<a href="{link}">link</a>\n' for link in links))
