G                 C      G
Twinkle, twinkle, little star
C     G      D        G
How I wonder what you are

When the blazing sun is gone
When he nothing shines upon
