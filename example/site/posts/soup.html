<!doctype html>
<title>Soup</title>
<a href="/">/</a>
