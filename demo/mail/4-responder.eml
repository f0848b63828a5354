From: Eve <eve@mill.example>
To: help@desk.example
Subject: Away until Monday
Message-ID: <1@mill.example>
Auto-Submitted: auto-replied

I'm away until Monday.
