<html>
<head><title>St Mary's</title></head>
<body bgcolor="#FFFFEE">
<center><img src="cross.gif" alt="Cross"><br>
<font size=6>St Mary's, Little Wenlow</font></center>
<table><tr>
<td valign=top>
<a href="index.html">Home</a><br>
<a href="news.html">News</a><br>
<a href="diary.html">Diary</a><br>
<a href="services.html">Services</a>
<td>
<h2>Welcome</h2>
<p>There has been a church here since 1140. The present tower was finished on 12 May 1862.
<p>Ask the office about <b>baptisms</b> and <b>weddings</b>, or read <a href="fees.pdf">our fees</a>.
<!-- <p>The church is closed for rewiring. -->
</table>
<hr>
Parish office: 01632 960123, open Mon-Fri 9am-12 noon<br>
&copy; 2017 St Mary's PCC
</body>
</html>
