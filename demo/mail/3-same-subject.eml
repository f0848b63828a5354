From: Bob <bob@farm.example>
To: help@desk.example
Subject: Re: The printer jams
Message-ID: <1@farm.example>

Mine does too.
