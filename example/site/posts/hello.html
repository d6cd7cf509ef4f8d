<!doctype html>
<title>Hello</title>
<a href="/">/</a>
