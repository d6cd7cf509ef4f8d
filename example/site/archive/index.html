<!doctype html>
<title>Archive</title>
<a href="../posts/bread.html">../posts/bread.html</a>
<a href="../posts/soup.html">../posts/soup.html</a>
<a href="2019.html">2019.html</a>
