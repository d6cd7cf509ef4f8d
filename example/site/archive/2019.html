<!doctype html>
<title>2019</title>
<a href="../posts/hello.html">../posts/hello.html</a>
