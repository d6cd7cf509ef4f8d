<!doctype html>
<title>Bread</title>
<a href="/">/</a>
