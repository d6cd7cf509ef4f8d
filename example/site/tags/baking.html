<!doctype html>
<title>Baking</title>
<a href="../posts/bread.html">../posts/bread.html</a>
