From: Ann <ann@shop.example>
To: help@desk.example
Subject: Re: The printer jams
Message-ID: <2@shop.example>
In-Reply-To: <1@shop.example>

It's the X2, by the way.

On 4 Jan 2027, Ann wrote:
> Our printer jams on every third page.
