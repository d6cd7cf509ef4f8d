<!doctype html>
<title>Thanks</title>
<a href="/">/</a>
